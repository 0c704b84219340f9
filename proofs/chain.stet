// The inductions behind proved.stet, each for one axis.
part of chain

// Says that two chains differ only in their offsets, and that each held track is held at one place.
pub spec fn is_same_layout(tracks: [Track], other: [Track]) -> Bool {
  other.size == tracks.size and every i in 0..tracks.size {
    other[i] == Track { ..tracks[i], offset: other[i].offset }
      and (not tracks[i].is_held
        or tracks[i].in_range(other[i].offset) == tracks[i].in_range(tracks[i].offset))
  }
}

// Says that `scrolled` is what `scroll` makes of a chain.
pub spec fn is_scrolled(
  tracks: [Track],
  scrolled: [Track],
  target: Span,
  request: Request,
) -> Bool {
  is_same_layout(tracks, scrolled)
    and every i in 0..tracks.size { scrolled[i].offset == offset_at(tracks, target, request, i) }
}

proof fn reach_ignores_offsets(tracks: [Track], other: [Track], i: Int) {
  require is_same_layout(tracks, other) and 0 <= i <= tracks.size
  decreases tracks.size - i

  claim reach_from(other, i) == reach_from(tracks, i)
  claim shortest_opening_from(other, i) == shortest_opening_from(tracks, i)

  if i < tracks.size { reach_ignores_offsets(tracks, other, i + 1) }
}

proof fn landing_settles(
  track: Track,
  moved: Track,
  context: Context?,
  part: Span?,
  request: Request,
) {
  require moved == Track { ..track, offset: land(track, context, part, request).offset }

  claim land(moved, context, part, request) == land(track, context, part, request)
}

// A second pass gives each track the same opening and the same part of the target as the first.
pub proof fn settles(tracks: [Track], scrolled: [Track], target: Span, request: Request, i: Int) {
  require is_scrolled(tracks, scrolled, target, request) and 0 <= i < tracks.size
  decreases i

  claim offset_at(scrolled, target, request, i) == offset_at(tracks, target, request, i)
  claim part_at(scrolled, target, request, i + 1) == part_at(tracks, target, request, i + 1)

  if i > 0 { settles(tracks, scrolled, target, request, i - 1) }
  reach_ignores_offsets(tracks, scrolled, i + 1)
  part = part_at(tracks, target, request, i)
  landing_settles(tracks[i], scrolled[i], context_at(tracks, i), part, request)
}

pub spec fn are_in_range(tracks: [Track]) -> Bool {
  every i in 0..tracks.size { 0 <= tracks[i].offset <= tracks[i].max_offset() }
}

pub spec fn contains(outer: Span?, inner: Span?) -> Bool {
  outer is some(a) and inner is some(b) and a.low <= b.low and b.high <= a.high
}

// Says that some bounds show at least `size` of a part.
pub spec fn shows(bounds: Span?, part: Span?, size: Int) -> Bool {
  bounds is some(a) and part is some(b) and b.piece_in(a) is some(shown) and shown.size() >= size
}

// Whatever some offsets in range can show is within reach, and fits through the shortest opening.
pub proof fn seen_is_reachable(tracks: [Track], other: [Track], i: Int) {
  require is_same_layout(tracks, other) and are_in_range(other) and 0 <= i <= tracks.size
  require seen_from(other, i) is not none
  decreases tracks.size - i

  claim contains(reach_from(tracks, i), seen_from(other, i))
  claim if shortest_opening_from(tracks, i) is some(most) and seen_from(other, i) is some(seen) {
    seen.size() <= most
  }

  if i < tracks.size { seen_is_reachable(tracks, other, i + 1) }
}

// If what arrives at track i is all in view, then nearest mode moves nothing from there outward.
pub proof fn stays(tracks: [Track], target: Span, request: Request, i: Int) {
  require request.alignment == :nearest and are_in_range(tracks) and 0 <= i <= tracks.size
  require contains(seen_from(tracks, i), part_at(tracks, target, request, i))
  decreases tracks.size - i

  claim every j in i..tracks.size { offset_at(tracks, target, request, j) == tracks[j].offset }

  if i < tracks.size {
    seen_is_reachable(tracks, tracks, i + 1)

    // What is seen is within reach, so this track already has the target in its opening.
    prove offset_at(tracks, target, request, i) == tracks[i].offset
    stays(tracks, target, request, i + 1)
  }
}

// Says that `size` of a part is within the reach of track i, and fits through every opening from
// there outward.
pub spec fn could_show(tracks: [Track], part: Span?, size: Int, i: Int) -> Bool {
  shows(reach_from(tracks, i), part, size)
    and if shortest_opening_from(tracks, i) is some(most) { size <= most } else { true }
}

proof fn landing_keeps_size(
  track: Track,
  context: Context,
  part: Span,
  request: Request,
  size: Int,
) {
  require shows(track.reach(context.opening), part, size)
  require size <= shortest_with(context.shortest_outer_opening, context.opening)

  spec offset = track.offset_for(context, part, request)

  claim shows(track.content_in(context.opening, offset), part, size)
}

// If `size` of what arrives at a track could be shown, then the offsets that `scroll` picks show
// that much, since what the track carries outward is all within the reach of the next.
pub proof fn keeps_size(
  tracks: [Track],
  scrolled: [Track],
  target: Span,
  request: Request,
  size: Int,
  i: Int,
) {
  spec part = part_at(tracks, target, request, i)

  require is_scrolled(tracks, scrolled, target, request) and 0 <= i <= tracks.size
  require could_show(tracks, part, size, i)
  decreases tracks.size - i

  claim shows(seen_from(scrolled, i), part, size)

  if i < tracks.size {
    prove opening_at(tracks, i) is some(opening) and opening.high - opening.low >= size
    if context_at(tracks, i) is some(context) and part is some(span) {
      landing_keeps_size(tracks[i], context, span, request, size)
    }

    prove part_at(tracks, target, request, i + 1) is some(next) and next.size() >= size
    prove contains(reach_from(tracks, i + 1), part_at(tracks, target, request, i + 1))
    keeps_size(tracks, scrolled, target, request, size, i + 1)
  }
}

// If `size` of what arrives at track i is in view, and no more could be, then nearest mode moves
// nothing from there outward. `resting` is the chain once it's been pulled into range.
pub proof fn keeps_place(
  tracks: [Track],
  resting: [Track],
  target: Span,
  request: Request,
  size: Int,
  i: Int,
) {
  spec part = part_at(tracks, target, request, i)

  require request.alignment == :nearest and size > 0 and 0 <= i <= tracks.size
  require is_same_layout(tracks, resting) and are_in_range(resting)
  require every j in 0..tracks.size { resting[j].offset == tracks[j].in_range(tracks[j].offset) }
  require shows(seen_from(resting, i), part, size)
  require not could_show(tracks, part, size + 1, i)
  decreases tracks.size - i

  claim every j in i..tracks.size { offset_at(tracks, target, request, j) == resting[j].offset }

  if i < tracks.size {
    seen_is_reachable(tracks, resting, i + 1)
    prove offset_at(tracks, target, request, i) == resting[i].offset
    keeps_place(tracks, resting, target, request, size, i + 1)
  }
}

pub proof fn shows_the_most(
  tracks: [Track],
  scrolled: [Track],
  other: [Track],
  target: Span,
  request: Request,
) {
  require is_scrolled(tracks, scrolled, target, request)
  require is_same_layout(tracks, other) and are_in_range(other)

  claim if visible_piece(other, target) is some(rival) {
    visible_piece(scrolled, target) is some(piece) and piece.size() >= rival.size()
  }

  if visible_piece(other, target) is some(rival) {
    seen_is_reachable(tracks, other, 0)
    keeps_size(tracks, scrolled, target, request, rival.size(), 0)
  }
}

// Says that some bounds show the unit of a part at its high end, or else at its low end.
pub spec fn shows_edge(bounds: Span?, part: Span?, is_high: Bool) -> Bool {
  bounds is some(a)
    and part is some(b)
    and b.size() > 0
    and if is_high { a.low < b.high <= a.high } else { a.low <= b.low < a.high }
}

// If the edge that was asked for is within reach of track i, then no track from there outward cuts
// it off.
pub proof fn keeps_edge(
  tracks: [Track],
  scrolled: [Track],
  target: Span,
  request: Request,
  i: Int,
) {
  spec part = part_at(tracks, target, request, i)
  spec is_high = (request.alignment == :start) == (tracks.first()?.is_reversed else false)

  require is_scrolled(tracks, scrolled, target, request) and 0 <= i <= tracks.size
  require request.alignment is :start | :end
  require shows_edge(reach_from(tracks, i), part, is_high)
  decreases tracks.size - i

  claim shows_edge(seen_from(scrolled, i), part, is_high)

  if i < tracks.size {
    prove opening_at(tracks, i) is some(opening)
      and shows_edge(tracks[i].content_in(opening, scrolled[i].offset), part, is_high)
    keeps_edge(tracks, scrolled, target, request, i + 1)
  }
}

// Says that two chains differ only in their snap points.
pub spec fn is_resnapped(tracks: [Track], other: [Track]) -> Bool {
  other.size == tracks.size
    and every i in 0..tracks.size { other[i] == Track { ..tracks[i], snaps: other[i].snaps } }
}

proof fn reach_ignores_snaps(tracks: [Track], other: [Track], i: Int) {
  require is_resnapped(tracks, other) and 0 <= i <= tracks.size
  decreases tracks.size - i

  claim reach_from(other, i) == reach_from(tracks, i)
  claim shortest_opening_from(other, i) == shortest_opening_from(tracks, i)

  if i < tracks.size { reach_ignores_snaps(tracks, other, i + 1) }
}

// How much of a part is cut off at its low end and at its high end. It's none if nothing shows.
pub spec fn cut_off(seen: Span?, part: Span?) -> (Int, Int)? {
  whole = try part
  shown = try whole.piece_in(try seen)
  (shown.low - whole.low, whole.high - shown.high)
}

// Says that two parts are the same, or that snap points have only moved one within reach.
pub spec fn are_alike(reach: Span?, part: Span?, other: Span?) -> Bool {
  part is some(a)
    and other is some(b)
    and a.size() == b.size()
    and a.size() > 0
    and (a == b or (contains(reach, a) and contains(reach, b)))
}

// With start or end, a track cuts as much off a part whatever its snap points are.
proof fn landing_cuts_alike(
  track: Track,
  other: Track,
  context: Context,
  part: Span,
  other_part: Span,
  request: Request,
) {
  require other == Track { ..track, snaps: other.snaps } and request.alignment is :start | :end
  require are_alike(track.reach(context.opening), part, other_part)

  spec offset = track.offset_for(context, part, request)
  spec other_offset = other.offset_for(context, other_part, request)

  claim cut_off(track.content_in(context.opening, offset), part)
    == cut_off(other.content_in(context.opening, other_offset), other_part)
}

// What's cut off from track i outward is what that track cuts off, and then what the others do.
proof fn cuts_add_up(tracks: [Track], scrolled: [Track], target: Span, request: Request, i: Int) {
  spec part = part_at(tracks, target, request, i)
  spec next_part = part_at(tracks, target, request, i + 1)

  require is_scrolled(tracks, scrolled, target, request) and 0 <= i < tracks.size
  require are_in_range(scrolled) and part is some(span) and span.size() > 0

  claim if opening_at(tracks, i) is some(opening)
      and cut_off(tracks[i].content_in(opening, scrolled[i].offset), part) is some(here) {
    next_part is some(shown)
      and part is some(whole)
      and shown.size() == whole.size() - here.0 - here.1
      and shown.size() > 0
      and contains(reach_from(tracks, i + 1), next_part)
      and cut_off(seen_from(scrolled, i), part)
        == cut_off(seen_from(scrolled, i + 1), next_part).map(it => (here.0 + it.0, here.1 + it.1))
  } else {
    cut_off(seen_from(scrolled, i), part) is none
  }

  if seen_from(scrolled, i + 1) is not none { seen_is_reachable(tracks, scrolled, i + 1) }
}

// With start or end, two chains that differ in their snap points show the same piece of a target.
pub proof fn shows_alike(
  tracks: [Track],
  scrolled: [Track],
  other: [Track],
  moved: [Track],
  target: Span,
  request: Request,
  i: Int,
) {
  spec part = part_at(tracks, target, request, i)
  spec other_part = part_at(other, target, request, i)

  require is_resnapped(tracks, other)
    and request.alignment is :start | :end
    and 0 <= i <= tracks.size
  require is_scrolled(tracks, scrolled, target, request) and are_in_range(scrolled)
  require is_scrolled(other, moved, target, request) and are_in_range(moved)
  require are_alike(reach_from(tracks, i), part, other_part)
  decreases tracks.size - i

  claim cut_off(seen_from(scrolled, i), part) == cut_off(seen_from(moved, i), other_part)

  if i < tracks.size {
    reach_ignores_snaps(tracks, other, i + 1)
    cuts_add_up(tracks, scrolled, target, request, i)
    cuts_add_up(other, moved, target, request, i)
    if context_at(tracks, i) is some(context) and part is some(a) and other_part is some(b) {
      landing_cuts_alike(tracks[i], other[i], context, a, b, request)
      if cut_off(tracks[i].content_in(context.opening, scrolled[i].offset), a) is not none {
        shows_alike(tracks, scrolled, other, moved, target, request, i + 1)
      }
    }
  }
}
