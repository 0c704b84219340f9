// One axis of a whole chain of nested areas. Tracks are listed from the innermost to the outermost.
part proofs/chain

import ./span { Length, Span, everywhere }
import ./track { Request, Track, Window, WindowSize }

// Returns the part of the target that shows through every track, at the offsets that they have.
pub fn visible_part(tracks: [Track], target: Span) -> Span? {
  claim result == if seen_from(tracks, 0) is some(seen) { target.part_in(seen) } else { none }

  var seen = everywhere
  for i, track in reverse tracks {
    invariant seen_from(tracks, i) == seen

    seen = track.content_in(try track.window(seen), track.offset)
  }

  target.part_in(seen)
}

// Returns each track's new offset. It works outward, and each track is given the part of the target
// that the one before it shows.
pub fn scroll(tracks: [Track], target: Span, request: Request) -> List<Length> {
  claim result.size == tracks.size
  claim every i in 0..tracks.size { result[i] <= tracks[i].max_offset() }
  claim every i in 0..tracks.size { result[i] == offset_at(tracks, target, request, i) }

  outlooks = outlooks_of(tracks)
  var offsets = List<Length>(), carried: Span? = target
  for i, track in tracks {
    invariant every j in 0..i { offsets[j] <= tracks[j].max_offset() }
    invariant every j in 0..i { offsets[j] == offset_at(tracks, target, request, j) }
    invariant carried == carried_to(tracks, target, request, i)

    step = step_outward(track, outlooks[i], carried, request)
    offsets.push(step.offset)
    carried = step.carried
  }

  offsets
}

// What the tracks outside one could show of it.
data Outlook {
  // The part of its viewport that they could scroll into view. Aiming for the whole viewport could
  // leave the target where they can't follow.
  window: Window? = none,
  // The size of the shortest of their own windows.
  bottleneck: WindowSize? = none,
}

fn outlooks_of(tracks: [Track]) -> List<Outlook> {
  claim result.size == tracks.size
  claim every i in 0..tracks.size { result[i] == outlook_at(tracks, i) }

  var outlooks = List.filled(tracks.size, Outlook {})
  var reach: Span? = everywhere, bottleneck: WindowSize? = none
  for i, track in reverse tracks {
    invariant outlooks.size == tracks.size and reach == reach_from(tracks, i)
    invariant bottleneck == bottleneck_from(tracks, i)

    window = if reach is some(outer) { track.window(outer) } else { none }
    outlooks[i] = Outlook { window, bottleneck }
    reach = window.map(opening => track.reach(opening))
    bottleneck = window.map(opening => narrowed(bottleneck, opening))
  }

  outlooks
}

fn narrowed(bottleneck: WindowSize?, window: Window) -> WindowSize {
  if bottleneck is some(size) { min(size, window.size()) } else { window.size() }
}

data Step { offset: Length, carried: Span? }

fn step_outward(track: Track, outlook: Outlook, carried: Span?, request: Request) -> Step {
  if outlook.window is some(opening) and carried is some(part) {
    offset = track.offset_for(opening, outlook.bottleneck, part, request)
    Step { offset, carried: track.carry(opening, offset, part) }
  } else {
    // There's nothing to show, or nowhere to show it.
    Step { offset: track.in_range(track.offset), carried: none }
  }
}

// The rest names the values that those loops have at track i, for the proofs.

// The content of track i that shows through it and all the tracks outside it.
pub spec fn seen_from(tracks: [Track], i: Int) -> Span? {
  decreases tracks.size - i

  track = tracks.get(i) else return everywhere
  track.content_in(try track.window(try seen_from(tracks, i + 1)), track.offset)
}

// The content of track i that scrolling could bring into view.
spec fn reach_from(tracks: [Track], i: Int) -> Span? {
  decreases tracks.size - i

  track = tracks.get(i) else return everywhere
  track.reach(try track.window(try reach_from(tracks, i + 1)))
}

pub spec fn window_at(tracks: [Track], i: Int) -> Window? {
  (try tracks.get(i)).window(try reach_from(tracks, i + 1))
}

// The size of the shortest window from track i outward.
pub spec fn bottleneck_from(tracks: [Track], i: Int) -> WindowSize? {
  decreases tracks.size - i

  window = try window_at(tracks, i)
  narrowed(bottleneck_from(tracks, i + 1), window)
}

spec fn outlook_at(tracks: [Track], i: Int) -> Outlook {
  Outlook { window: window_at(tracks, i), bottleneck: bottleneck_from(tracks, i + 1) }
}

// The part of the target that arrives at track i.
pub spec fn carried_to(tracks: [Track], target: Span, request: Request, i: Int) -> Span? {
  decreases i

  inner = tracks.get(i - 1) else return target
  carried = carried_to(tracks, target, request, i - 1)
  step_outward(inner, outlook_at(tracks, i - 1), carried, request).carried
}

pub spec fn offset_at(tracks: [Track], target: Span, request: Request, i: Int) -> Int {
  claim if tracks.get(i) is some(held) and held.is_held { result == held.in_range(held.offset) }

  track = tracks.get(i) else return 0
  carried = carried_to(tracks, target, request, i)
  step_outward(track, outlook_at(tracks, i), carried, request).offset
}
