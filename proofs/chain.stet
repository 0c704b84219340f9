// The inductions behind proved.stet, each for one axis.
part of chain

// Says that two chains differ only in their offsets.
pub spec fn is_same_layout(tracks: [Track], other: [Track]) -> Bool {
  other.size == tracks.size
    and every i in 0..tracks.size { other[i] == Track { ..tracks[i], offset: other[i].offset } }
}

// Says that `scrolled` is what `scroll` makes of a chain.
pub spec fn is_scrolled(
  tracks: [Track],
  scrolled: [Track],
  target: Span,
  alignment: Alignment,
) -> Bool {
  is_same_layout(tracks, scrolled) and every i in 0..tracks.size {
    scrolled[i].offset == offset_at(tracks, target, alignment, i)
  }
}

proof fn reach_ignores_offsets(tracks: [Track], other: [Track], target: Span, i: Int) {
  require is_same_layout(tracks, other) and 0 <= i <= tracks.size
  decreases tracks.size - i

  claim reach_from(other, target, i) == reach_from(tracks, target, i)

  if i < tracks.size { reach_ignores_offsets(tracks, other, target, i + 1) }
}

proof fn step_settles(
  track: Track,
  moved: Track,
  window: Window?,
  carried: Span?,
  alignment: Alignment,
) {
  require moved == Track { ..track, offset: step_outward(track, window, carried, alignment).offset }

  claim step_outward(moved, window, carried, alignment)
    == step_outward(track, window, carried, alignment)
}

// A second pass gives each track the same window and the same part of the target as the first.
pub proof fn settles(
  tracks: [Track],
  scrolled: [Track],
  target: Span,
  alignment: Alignment,
  i: Int,
) {
  require is_scrolled(tracks, scrolled, target, alignment) and 0 <= i < tracks.size
  decreases i

  claim offset_at(scrolled, target, alignment, i) == offset_at(tracks, target, alignment, i)
  claim carried_to(scrolled, target, alignment, i + 1)
    == carried_to(tracks, target, alignment, i + 1)

  if i > 0 { settles(tracks, scrolled, target, alignment, i - 1) }
  reach_ignores_offsets(tracks, scrolled, target, i + 1)
  carried = carried_to(tracks, target, alignment, i)
  step_settles(tracks[i], scrolled[i], window_at(tracks, target, i), carried, alignment)
}

pub spec fn are_in_range(tracks: [Track]) -> Bool {
  every i in 0..tracks.size { 0 <= tracks[i].offset <= tracks[i].max_offset() }
}

pub spec fn contains(outer: Span?, inner: Span?) -> Bool {
  outer is some(a) and inner is some(b) and a.low <= b.low and b.high <= a.high
}

// Says that a span is large enough to show `size` of the target.
pub spec fn has_room(span: Span?, target: Span, size: Int) -> Bool {
  span is some(it) and it.size() >= size and (size > 0 or (size == 0 and target.size() == 0))
}

// Whatever some offsets in range can show is within reach.
proof fn seen_is_reachable(tracks: [Track], other: [Track], target: Span, size: Int, i: Int) {
  require is_same_layout(tracks, other) and are_in_range(other) and 0 <= i <= tracks.size
  require has_room(seen_from(other, i), target, size)
  decreases tracks.size - i

  claim contains(reach_from(tracks, target, i), seen_from(other, i))

  if i < tracks.size { seen_is_reachable(tracks, other, target, size, i + 1) }
}

// If what arrives at track i is all in view, then nearest mode moves nothing from there outward.
pub proof fn stays(tracks: [Track], target: Span, i: Int) {
  require are_in_range(tracks) and 0 <= i <= tracks.size
  require contains(seen_from(tracks, i), carried_to(tracks, target, :nearest, i))
  require has_room(carried_to(tracks, target, :nearest, i), target, target.size())
  decreases tracks.size - i

  claim every j in i..tracks.size { offset_at(tracks, target, :nearest, j) == tracks[j].offset }

  if i < tracks.size {
    seen_is_reachable(tracks, tracks, target, target.size(), i + 1)
    prove offset_at(tracks, target, :nearest, i) == tracks[i].offset
    stays(tracks, target, i + 1)
  }
}
