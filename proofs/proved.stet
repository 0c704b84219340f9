// Ties the terms of meaning.stet to the tracks and spans that the code works with.
part of proved

import ../chain { context_at, offset_at, opening_at, part_at, seen_from, shortest_opening_from }
import ../intoview { Alignment, x_request, x_span, x_track, y_request, y_span, y_track }
import ../meaning { Gaps, Stretch, is_clear, opening_of, part_of, shortest_opening }
import ../span { Length, Span }
import ../track { Aim, Context, Opening, Request, Track }

spec fn track_of(area: Area, axis: Axis) -> Track {
  if axis == :x { x_track(area) } else { y_track(area) }
}

spec fn tracks_of(areas: [Area], axis: Axis) -> [Track] {
  claim result.size == areas.size
  claim every i in 0..areas.size { result[i] == track_of(areas[i], axis) }

  if axis == :x { areas.map(x_track) } else { areas.map(y_track) }
}

spec fn span_of(rect: Rect, axis: Axis) -> Span {
  if axis == :x { x_span(rect) } else { y_span(rect) }
}

spec fn request_of(alignment: Alignment, room: Insets, axis: Axis) -> Request {
  if axis == :x { x_request(alignment, room) } else { y_request(alignment, room) }
}

// What a call gives `chain.scroll` for one axis.
spec fn inputs_of(call: Call, axis: Axis) -> ([Track], Span, Request) {
  request = request_of(call.alignment(axis), call.room, axis)
  (tracks_of(call.areas, axis), span_of(call.target, axis), request)
}

spec fn tracks_at(call: Call, offsets: [Point], axis: Axis) -> [Track] {
  tracks_of(with_offsets(call.areas, offsets), axis)
}

proof fn shows_the_most_along(call: Call, axis: Axis, other: [Point]) {
  require are_allowed(call.areas, other, axis)

  spec scrolled = tracks_at(call, outcome_of(call).offsets, axis)
  spec moved = tracks_at(call, other, axis)
  spec target = span_of(call.target, axis)

  claim if chain.visible_piece(moved, target) is some(rival) {
    chain.visible_piece(scrolled, target) is some(piece) and piece.size() >= rival.size()
  }

  (tracks, _, request) = inputs_of(call, axis)
  chain.shows_the_most(tracks, scrolled, moved, target, request)
}

proof fn settles_along(call: Call, axis: Axis, i: Int) {
  require 0 <= i < call.areas.size

  spec first = outcome_of(call).offsets
  spec second = outcome_of(Call { ..call, areas: with_offsets(call.areas, first) }).offsets

  claim along(second[i], axis) == along(first[i], axis)

  (tracks, target, request) = inputs_of(call, axis)
  chain.settles(tracks, tracks_at(call, first, axis), target, request, i)
}

// The units that show, of a stretch that's in view.
spec fn clear_units(
  areas: [Area],
  offsets: [Point],
  axis: Axis,
  i: Int,
  stretch: Stretch,
) -> Stretch {
  before = stretch.units(:before)
  if is_clear(areas, offsets, axis, i, before) { before } else { stretch.units(:after) }
}

// Says that some tracks are one axis of the areas, at the given offsets.
spec fn are_placed(areas: [Area], offsets: [Point], axis: Axis, tracks: [Track]) -> Bool {
  offsets.size == areas.size and tracks.size == areas.size and every i in 0..areas.size {
    tracks[i] == Track { ..track_of(areas[i], axis), offset: tracks[i].offset }
      and tracks[i].offset == along(offsets[i], axis)
  }
}

spec fn span_contains(bounds: Span?, stretch: Stretch) -> Bool {
  bounds is some(it) and it.low <= stretch.low and stretch.high <= it.high
}

proof fn clear_is_seen(
  areas: [Area],
  offsets: [Point],
  axis: Axis,
  tracks: [Track],
  i: Int,
  stretch: Stretch,
) {
  require are_placed(areas, offsets, axis, tracks) and 0 <= i <= areas.size
  require stretch.low < stretch.high and span_contains(span.everywhere, stretch)
  decreases areas.size - i

  claim is_clear(areas, offsets, axis, i, stretch) == span_contains(seen_from(tracks, i), stretch)

  if i < areas.size {
    line = line_of(areas[i], axis)
    drawn = stretch.moved(line.shift(along(offsets[i], axis)))
    if line.uncovered.contains(drawn) {
      clear_is_seen(areas, offsets, axis, tracks, i + 1, drawn.moved(line.position))
    }
  }
}

proof fn in_view_is_seen(
  areas: [Area],
  offsets: [Point],
  axis: Axis,
  tracks: [Track],
  stretch: Stretch,
) {
  spec before = stretch.units(:before)
  spec after = stretch.units(:after)

  require are_placed(areas, offsets, axis, tracks)
  require span_contains(span.everywhere, before) and span_contains(span.everywhere, after)

  claim is_in_view(areas, offsets, axis, 0, stretch)
    == (span_contains(seen_from(tracks, 0), before) or span_contains(seen_from(tracks, 0), after))

  clear_is_seen(areas, offsets, axis, tracks, 0, before)
  clear_is_seen(areas, offsets, axis, tracks, 0, after)
}

proof fn length_is_seen(
  areas: [Area],
  offsets: [Point],
  axis: Axis,
  tracks: [Track],
  i: Int,
  stretch: Stretch,
) {
  require are_placed(areas, offsets, axis, tracks) and 0 <= i <= areas.size
  require stretch.low <= stretch.high and span_contains(span.everywhere, stretch)
  decreases areas.size - i

  claim length_in_view(areas, offsets, axis, i, stretch)
    == if seen_from(tracks, i) is some(seen) {
      max(stretch.overlap(Stretch { low: seen.low, high: seen.high }), 0)
    } else {
      0
    }

  if i < areas.size {
    line = line_of(areas[i], axis)
    if stretch.moved(line.shift(along(offsets[i], axis))).cut_to(line.uncovered) is some(drawn) {
      length_is_seen(areas, offsets, axis, tracks, i + 1, drawn.moved(line.position))
    }
  }
}

spec fn is_same_opening(stretch: Stretch?, opening: Opening?) -> Bool {
  stretch == opening.map(it => Stretch { low: it.low, high: it.high })
}

spec fn is_same_span(stretch: Stretch?, span: Span?) -> Bool {
  stretch == span.map(it => Stretch { low: it.low, high: it.high })
}

proof fn openings_agree(areas: [Area], axis: Axis, i: Int) {
  require 0 <= i < areas.size
  decreases areas.size - i

  claim is_same_opening(opening_of(areas, axis, i), opening_at(tracks_of(areas, axis), i))

  if i + 1 < areas.size { openings_agree(areas, axis, i + 1) }
}

proof fn shortest_openings_agree(areas: [Area], axis: Axis, i: Int) {
  require 0 <= i <= areas.size
  decreases areas.size - i

  claim shortest_opening(areas, axis, i)
    == shortest_opening_from(tracks_of(areas, axis), i).map(it => Int(it))

  if i < areas.size {
    openings_agree(areas, axis, i)
    shortest_openings_agree(areas, axis, i + 1)
  }
}

// Says that some offsets are the ones that the code picks on one axis.
spec fn are_picked(
  areas: [Area],
  offsets: [Point],
  axis: Axis,
  target: Rect,
  request: Request,
) -> Bool {
  offsets.size == areas.size and every i in 0..areas.size {
    along(offsets[i], axis) == offset_at(tracks_of(areas, axis), span_of(target, axis), request, i)
  }
}

proof fn parts_agree(
  areas: [Area],
  offsets: [Point],
  axis: Axis,
  target: Rect,
  request: Request,
  i: Int,
) {
  spec part = part_at(tracks_of(areas, axis), span_of(target, axis), request, i)

  require are_picked(areas, offsets, axis, target, request) and 0 <= i < areas.size
  decreases i

  claim is_same_span(part_of(areas, offsets, axis, stretch_of(target, axis), i), part)

  if i > 0 {
    parts_agree(areas, offsets, axis, target, request, i - 1)
    openings_agree(areas, axis, i - 1)
  }
}

// The view that a track is given.
spec fn view_from(area: Area, axis: Axis, context: Context, part: Span, request: Request) -> View {
  own = track_of(area, axis).room
  View {
    line: line_of(area, axis),
    opening: Stretch { low: context.opening.low, high: context.opening.high },
    part: Stretch { low: part.low, high: part.high },
    room: Gaps { low: max(own.low, request.room.low), high: max(own.high, request.room.high) },
    is_innermost_reversed: context.is_innermost_reversed,
    shortest_outer_opening: context.shortest_outer_opening.map(it => Int(it)),
  }
}

// Reduces a rule about one area of a chain to a rule about `Track.offset_for`.
proof fn lands_as_its_track(call: Call, axis: Axis, i: Int) {
  require 0 <= i < call.areas.size

  spec offsets = outcome_of(call).offsets
  spec request = request_of(call.alignment(axis), call.room, axis)
  spec tracks = tracks_of(call.areas, axis)

  claim if context_at(tracks, i) is some(context)
      and part_at(tracks, span_of(call.target, axis), request, i) is some(part) {
    view_of(call, offsets, axis, i) == view_from(call.areas[i], axis, context, part, request)
      and along(offsets[i], axis)
        == track_of(call.areas[i], axis).offset_for(context, part, request)
  } else {
    view_of(call, offsets, axis, i) is none
      and along(offsets[i], axis) == line_of(call.areas[i], axis).current()
  }

  openings_agree(call.areas, axis, i)
  shortest_openings_agree(call.areas, axis, i + 1)
  parts_agree(call.areas, offsets, axis, call.target, request, i)
}

proof fn snaps_alike(area: Area, axis: Axis, offset: Int) {
  spec lane = track_of(area, axis)

  claim line_of(area, axis).snaps_at(offset)
    == lane.snaps.map(snap => lane.in_range(snap)).any(it => it == offset)
}

spec fn aim_of(track: Track, context: Context, part: Span, request: Request) -> Aim {
  track.aim_for(track.fit(context.opening, part), context, request)
}

// An aim ranks offsets as the rules do, though it measures from places that are pulled into range.
proof fn aim_measures_alike(
  area: Area,
  axis: Axis,
  context: Context,
  part: Span,
  request: Request,
  offset: Length,
) {
  spec alignment = request.alignment
  spec view = view_from(area, axis, context, part, request)
  spec aim = aim_of(track_of(area, axis), context, part, request)

  require not view.line.is_held and view.line.allows(offset)

  claim view.miss(offset, alignment)
    == view.miss(aim.aligned, alignment) + (offset - aim.aligned).abs()
  claim if view.shown(offset) >= view.shown(aim.roomiest.first) {
    view.shortfall(offset) == view.shortfall(aim.roomiest.first) + aim.roomiest.distance_to(offset)
  }
}

proof fn track_meets_its_aim(
  area: Area,
  axis: Axis,
  context: Context,
  part: Span,
  request: Request,
  rival: Length,
) {
  spec alignment = request.alignment
  spec view = view_from(area, axis, context, part, request)
  spec aim = aim_of(track_of(area, axis), context, part, request)
  spec landed = track_of(area, axis).offset_for(context, part, request)

  require not view.line.is_held and view.line.allows(rival)

  claim view.shown(landed) >= view.shown(aim.roomiest.first)
    or (alignment == :nearest and landed == view.line.current())
  claim if view.shown(rival) >= view.shown(landed)
      and (view.heeds(rival, alignment) or not view.heeds(landed, alignment)) {
    not aim.prefers(rival, landed) or (alignment == :nearest and landed == view.line.current())
  }

  snaps_alike(area, axis, rival)
  snaps_alike(area, axis, landed)
}

// Says that only room, a heeded snap point or the range keeps start, center or end from being
// exact.
spec fn is_exact(view: View, landed: Int, rival: Int, alignment: Alignment) -> Bool {
  alignment == :nearest
    or view.heeds(landed, alignment)
    or view.shortfall(rival) > view.shortfall(landed)
    or view.is_as_close(landed, rival, alignment)
}

proof fn track_meets_the_rules(
  area: Area,
  axis: Axis,
  context: Context,
  part: Span,
  request: Request,
  rival: Int,
) {
  spec view = view_from(area, axis, context, part, request)
  spec landed = track_of(area, axis).offset_for(context, part, request)

  require view.line.allows(rival)

  claim view.meets_rules(landed, rival, request.alignment)
  claim is_exact(view, landed, rival, request.alignment)

  if not view.line.is_held {
    track_meets_its_aim(area, axis, context, part, request, rival)
    aim_measures_alike(area, axis, context, part, request, landed)
    aim_measures_alike(area, axis, context, part, request, rival)
    snaps_alike(area, axis, landed)
    snaps_alike(area, axis, rival)
  }
}

// The rule for each step follows from this, with no more about the code.
proof fn area_meets_the_rules(call: Call, axis: Axis, i: Int, rival: Int) {
  require 0 <= i < call.areas.size and line_of(call.areas[i], axis).allows(rival)

  spec offsets = outcome_of(call).offsets
  spec landed = along(offsets[i], axis)
  spec alignment = call.alignment(axis)

  claim if view_of(call, offsets, axis, i) is some(view) {
    view.meets_rules(landed, rival, alignment) and is_exact(view, landed, rival, alignment)
  } else {
    landed == line_of(call.areas[i], axis).current()
  }

  lands_as_its_track(call, axis, i)
  (tracks, target, request) = inputs_of(call, axis)
  if context_at(tracks, i) is some(context) and part_at(tracks, target, request, i) is some(part) {
    track_meets_the_rules(call.areas[i], axis, context, part, request, rival)
  }
}

// An opening leaves out nothing that some allowed offsets would show.
proof fn clear_is_in_opening(areas: [Area], other: [Point], axis: Axis, i: Int, stretch: Stretch) {
  require 0 <= i < areas.size and are_allowed(areas, other, axis)
  require stretch.low < stretch.high and is_clear(areas, other, axis, i, stretch)
  decreases areas.size - i

  spec line = line_of(areas[i], axis)
  spec drawn = stretch.moved(line.shift(along(other[i], axis)))

  claim opening_of(areas, axis, i) is some(opening) and opening.contains(drawn)

  if i + 1 < areas.size {
    clear_is_in_opening(areas, other, axis, i + 1, drawn.moved(line.position))
  }
}

// If other offsets show the whole target, then all of it arrives at area i, and they put it in that
// area's opening.
proof fn other_shows_the_part(call: Call, offsets: [Point], other: [Point], axis: Axis, i: Int) {
  spec areas = call.areas
  spec target = call.target

  require also_shows_all(areas, offsets, other, axis, target, i)
  decreases i

  claim view_of(call, offsets, axis, i) is some(view)
    and view.part.low <= view.part.high
    and view.shown(along(other[i], axis)) == view.part.high - view.part.low
    and is_in_view(areas, other, axis, i, view.part)

  if i > 0 {
    other_shows_the_part(call, offsets, other, axis, i - 1)
    if part_of(areas, offsets, axis, stretch_of(target, axis), i - 1) is some(inner) {
      clear_is_in_opening(areas, other, axis, i - 1, clear_units(areas, other, axis, i - 1, inner))
    }
  }

  if part_of(areas, offsets, axis, stretch_of(target, axis), i) is some(part) {
    clear_is_in_opening(areas, other, axis, i, clear_units(areas, other, axis, i, part))
  }
}

proof fn seen_ignores_room(areas: [Area], other: [Area], axis: Axis, i: Int) {
  require differ_in_room(areas, other) and 0 <= i <= areas.size
  decreases areas.size - i

  claim seen_from(tracks_of(areas, axis), i) == seen_from(tracks_of(other, axis), i)

  if i < areas.size { seen_ignores_room(areas, other, axis, i + 1) }
}

proof fn room_is_no_cover(areas: [Area], other: [Area], offsets: [Point], target: Rect) {
  require differ_in_room(areas, other) and offsets.size == areas.size

  spec scrolled = with_offsets(areas, offsets)
  spec other_scrolled = with_offsets(other, offsets)

  claim visibility(scrolled, target) == visibility(other_scrolled, target)

  seen_ignores_room(scrolled, other_scrolled, :x, 0)
  seen_ignores_room(scrolled, other_scrolled, :y, 0)
}

// The rules that use `also_shows_all` would say nothing if it were never true, and generated
// layouts seldom meet it. Here it's true of a page's snap point, with a panel that stays at 200.
pub proof fn another_way_can_exist() {
  spec content = intoview.Extent { width: 100, height: 1000 }
  spec panel = Area { frame: Rect { y: 600, width: 100, height: 50 }, content }
  spec page = Area { frame: Rect { width: 100, height: 100 }, content, snaps_y: [570] }
  spec areas = [panel, page]
  spec offsets = [Point { y: 200 }, Point { y: 600 }]
  spec other = [Point { y: 200 }, Point { y: 570 }]

  claim also_shows_all(areas, offsets, other, :y, Rect { y: 200, width: 100, height: 20 }, 1)
    and line_of(page, :y).snaps_at(570)
}
