// One axis of a whole chain of nested areas. Tracks are listed from the innermost to the outermost.
import ./span { Span, everywhere }
import ./track { Track }

// Returns the part of the target that shows through every track, at the offsets that they have.
pub fn visible_part(tracks: [Track], target: Span) -> Span? {
  var seen = everywhere
  for track in reverse tracks {
    seen = track.content_in(try track.window(seen), track.offset)
  }

  target.part_in(seen)
}
