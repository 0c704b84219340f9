// The inductions behind proved.stet, each for one axis.
part of chain

// Says that two chains differ only in their offsets.
pub spec fn is_same_layout(tracks: [Track], other: [Track]) -> Bool {
  other.size == tracks.size
    and every i in 0..tracks.size { other[i] == Track { ..tracks[i], offset: other[i].offset } }
}

// Says that `scrolled` is what `scroll` makes of a chain.
pub spec fn is_scrolled(
  tracks: [Track],
  scrolled: [Track],
  target: Span,
  alignment: Alignment,
) -> Bool {
  is_same_layout(tracks, scrolled) and every i in 0..tracks.size {
    scrolled[i].offset == offset_at(tracks, target, alignment, i)
  }
}

proof fn reach_ignores_offsets(tracks: [Track], other: [Track], target: Span, i: Int) {
  require is_same_layout(tracks, other) and 0 <= i <= tracks.size
  decreases tracks.size - i

  claim reach_from(other, target, i) == reach_from(tracks, target, i)

  if i < tracks.size { reach_ignores_offsets(tracks, other, target, i + 1) }
}

proof fn step_settles(
  track: Track,
  moved: Track,
  window: Window?,
  carried: Span?,
  alignment: Alignment,
) {
  require moved == Track { ..track, offset: step_outward(track, window, carried, alignment).offset }

  claim step_outward(moved, window, carried, alignment)
    == step_outward(track, window, carried, alignment)
}

// A second pass gives each track the same window and the same part of the target as the first.
pub proof fn settles(
  tracks: [Track],
  scrolled: [Track],
  target: Span,
  alignment: Alignment,
  i: Int,
) {
  require is_scrolled(tracks, scrolled, target, alignment) and 0 <= i < tracks.size
  decreases i

  claim offset_at(scrolled, target, alignment, i) == offset_at(tracks, target, alignment, i)
  claim carried_to(scrolled, target, alignment, i + 1)
    == carried_to(tracks, target, alignment, i + 1)

  if i > 0 { settles(tracks, scrolled, target, alignment, i - 1) }
  reach_ignores_offsets(tracks, scrolled, target, i + 1)
  carried = carried_to(tracks, target, alignment, i)
  step_settles(tracks[i], scrolled[i], window_at(tracks, target, i), carried, alignment)
}
