// One axis of a whole chain of nested areas. Tracks are listed from the innermost to the outermost.
import ./span { Length, Span, everywhere }
import ./track { Alignment, Track, Window }

// Returns the part of the target that shows through every track, at the offsets that they have.
pub fn visible_part(tracks: [Track], target: Span) -> Span? {
  var seen = everywhere
  for track in reverse tracks {
    seen = track.content_in(try track.window(seen), track.offset)
  }

  target.part_in(seen)
}

// Returns each track's new offset. It works outward, and each track is given the part of the target
// that the one before it shows.
pub fn scroll(tracks: [Track], target: Span, alignment: Alignment) -> List<Length> {
  var offsets = List<Length>(), carried: Span? = target
  for track in tracks {
    step = step_outward(track, track.window(everywhere), carried, alignment)
    offsets.push(step.offset)
    carried = step.carried
  }

  offsets
}

data Step { offset: Length, carried: Span? }

fn step_outward(track: Track, window: Window?, carried: Span?, alignment: Alignment) -> Step {
  if window is some(opening) and carried is some(part) {
    offset = track.offset_for(opening, part, alignment)
    Step { offset, carried: track.carry(opening, offset, part) }
  } else {
    // There's nothing to show, or nowhere to show it.
    Step { offset: track.in_range(track.offset), carried: none }
  }
}
