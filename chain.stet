// One axis of a whole chain of nested areas. Tracks are listed from the innermost to the outermost.
part proofs/chain

import ./span { Length, Span, everywhere }
import ./track { Context, Opening, OpeningSize, Request, Track }

// Returns the piece of the target that shows through every track, at the offsets that they have.
// Nothing scrolls here, so each opening is only as much as the outer tracks show now.
pub fn visible_piece(tracks: [Track], target: Span) -> Span? {
  claim result == if seen_from(tracks, 0) is some(seen) { target.piece_in(seen) } else { none }

  var seen = everywhere
  for i, track in reverse tracks {
    invariant seen_from(tracks, i) == seen

    seen = track.content_in(try track.opening_in(seen), track.offset)
  }

  target.piece_in(seen)
}

// Returns each track's new offset. It works outward, and each track is given the part of the target
// that the one before it shows.
pub fn scroll(tracks: [Track], target: Span, request: Request) -> List<Length> {
  claim result.size == tracks.size
  claim every i in 0..tracks.size { result[i] <= tracks[i].max_offset() }
  claim every i in 0..tracks.size { result[i] == offset_at(tracks, target, request, i) }

  contexts = contexts_of(tracks)
  var offsets = List<Length>(), part: Span? = target
  for i, track in tracks {
    invariant every j in 0..i { offsets[j] <= tracks[j].max_offset() }
    invariant every j in 0..i { offsets[j] == offset_at(tracks, target, request, j) }
    invariant part == part_at(tracks, target, request, i)

    landing = land(track, contexts[i], part, request)
    offsets.push(landing.offset)
    part = landing.next_part
  }

  offsets
}

// Returns each track's context, or none for a track that has no opening. It works inward, since an
// opening depends on what the outer tracks can reach.
fn contexts_of(tracks: [Track]) -> List<Context?> {
  claim result.size == tracks.size
  claim every i in 0..tracks.size { result[i] == context_at(tracks, i) }

  is_innermost_reversed = tracks.first()?.is_reversed else false
  var contexts = List<Context?>.filled(tracks.size, none)
  var reach: Span? = everywhere, shortest: OpeningSize? = none
  for i, track in reverse tracks {
    invariant contexts.size == tracks.size and reach == reach_from(tracks, i)
    invariant shortest == shortest_opening_from(tracks, i)

    if reach is some(outer) and track.opening_in(outer) is some(opening) {
      contexts[i] = Context { opening, shortest_outer_opening: shortest, is_innermost_reversed }
      reach = track.reach(opening)
      shortest = shortest_with(shortest, opening)
    } else {
      reach = none
      shortest = none
    }
  }

  contexts
}

fn shortest_with(shortest: OpeningSize?, opening: Opening) -> OpeningSize {
  if shortest is some(size) { min(size, opening.size()) } else { opening.size() }
}

// Where a track lands, and what it then carries outward.
data Landing { offset: Length, next_part: Span? }

fn land(track: Track, context: Context?, part: Span?, request: Request) -> Landing {
  if context is some(known) and part is some(span) {
    offset = track.offset_for(known, span, request)
    Landing { offset, next_part: track.carry(known.opening, offset, span) }
  } else {
    // There's nothing to show, or nowhere to show it.
    Landing { offset: track.in_range(track.offset), next_part: none }
  }
}

// The rest names the values that those loops have at track i, for the proofs.

// The content of track i that shows through it and all the tracks outside it.
pub spec fn seen_from(tracks: [Track], i: Int) -> Span? {
  decreases tracks.size - i

  track = tracks.get(i) else return everywhere
  track.content_in(try track.opening_in(try seen_from(tracks, i + 1)), track.offset)
}

// The content of track i that scrolling could bring into view.
spec fn reach_from(tracks: [Track], i: Int) -> Span? {
  decreases tracks.size - i

  track = tracks.get(i) else return everywhere
  track.reach(try track.opening_in(try reach_from(tracks, i + 1)))
}

pub spec fn opening_at(tracks: [Track], i: Int) -> Opening? {
  (try tracks.get(i)).opening_in(try reach_from(tracks, i + 1))
}

// The size of the shortest opening from track i outward.
pub spec fn shortest_opening_from(tracks: [Track], i: Int) -> OpeningSize? {
  decreases tracks.size - i

  opening = try opening_at(tracks, i)
  shortest_with(shortest_opening_from(tracks, i + 1), opening)
}

pub spec fn context_at(tracks: [Track], i: Int) -> Context? {
  Context {
    opening: try opening_at(tracks, i),
    shortest_outer_opening: shortest_opening_from(tracks, i + 1),
    is_innermost_reversed: tracks.first()?.is_reversed else false,
  }
}

// The part of the target that arrives at track i.
pub spec fn part_at(tracks: [Track], target: Span, request: Request, i: Int) -> Span? {
  decreases i

  inner = tracks.get(i - 1) else return target
  part = part_at(tracks, target, request, i - 1)
  land(inner, context_at(tracks, i - 1), part, request).next_part
}

pub spec fn offset_at(tracks: [Track], target: Span, request: Request, i: Int) -> Int {
  claim if tracks.get(i) is some(held) and held.is_held { result == held.in_range(held.offset) }

  track = tracks.get(i) else return 0
  part = part_at(tracks, target, request, i)
  land(track, context_at(tracks, i), part, request).offset
}
