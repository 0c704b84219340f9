// The package's rules, stated of its public functions, in the order that README.md lists them.
// meaning.stet defines their terms, and proofs/ has their lemmas. A rule is its comment and its
// `require` and `claim` lines. What follows its last claim only helps the prover.
part proofs/proved

import ./intoview {
  Area, Insets, Outcome, Point, Rect, is_in_range, scroll_into_view, visibility, with_offsets,
}
import ./meaning {
  Axis, Call, View, across, along, also_shows_all, are_allowed, asks_for_high_edge, can_be_seen,
  differ_in_holds, differ_in_room, differ_in_snaps, is_in_view, is_piece_of, length_in_view,
  line_of, size_seen, stretch_of, view_of,
}

// This can't be in meaning.stet, which calls none of the package's code.
spec fn outcome_of(call: Call) -> Outcome {
  scroll_into_view(call.areas, call.target, call.horizontal, call.vertical, call.room)
}

// ---- Rules of the whole chain ----

// A piece of the target is reported as visible exactly when it can be seen.
pub proof fn visibility_is_true(areas: [Area], target: Rect, piece: Rect) {
  require is_piece_of(piece, target)

  claim can_be_seen(areas, piece) == match visibility(areas, target) {
    :hidden => false
    :partial(visible) => is_piece_of(piece, visible)
    :whole => true
  }

  claim if visibility(areas, target) is :partial(visible) {
    is_piece_of(visible, target) and visible != target
  }

  offsets = areas.map(area => area.offset)
  in_view_is_seen(areas, offsets, :x, tracks_of(areas, :x), stretch_of(piece, :x))
  in_view_is_seen(areas, offsets, :y, tracks_of(areas, :y), stretch_of(piece, :y))
}

// No offsets that are in range and keep the holds show more of the target, in width or in height.
// So if any show all of it, then no snap point, cover or alignment keeps it from being shown.
pub proof fn no_offsets_show_more(call: Call, other: [Point]) {
  require are_allowed(call.areas, other, :x) and are_allowed(call.areas, other, :y)

  spec outcome = outcome_of(call)

  claim match visibility(with_offsets(call.areas, other), call.target) {
    :hidden => true
    :partial(rival) => outcome.visibility == :whole
      or (outcome.visibility is :partial(piece)
        and piece.width >= rival.width
        and piece.height >= rival.height)
    :whole => outcome.visibility == :whole
  }

  shows_the_most_along(call, :x, other)
  shows_the_most_along(call, :y, other)
}

// Room never costs any of the target. As wide and as tall a piece is visible with any other room in
// the areas and the request, or with none.
pub proof fn room_hides_nothing(call: Call, other: List<Area>, other_room: Insets) {
  require differ_in_room(call.areas, other)

  spec outcome = outcome_of(call)
  spec rival = outcome_of(Call { ..call, areas: other, room: other_room })

  claim size_seen(outcome.visibility, call.target) == size_seen(rival.visibility, call.target)

  no_offsets_show_more(call, rival.offsets)
  no_offsets_show_more(Call { ..call, areas: other, room: other_room }, outcome.offsets)
  room_is_no_cover(call.areas, other, rival.offsets, call.target)
  room_is_no_cover(call.areas, other, outcome.offsets, call.target)
}

// In nearest mode, a target that's already fully visible moves nothing.
pub proof fn visible_target_moves_nothing(areas: [Area], target: Rect, room: Insets) {
  require every area in areas { is_in_range(area, area.offset) }
  require visibility(areas, target) == :whole

  claim every i in 0..areas.size {
    scroll_into_view(areas, target, :nearest, :nearest, room).offsets[i] == areas[i].offset
  }

  chain.stays(tracks_of(areas, :x), span_of(target, :x), request_of(:nearest, room, :x), 0)
  chain.stays(tracks_of(areas, :y), span_of(target, :y), request_of(:nearest, room, :y), 0)
}

// Nearest mode on one axis leaves that axis alone if the target is in view along it, whatever the
// other axis shows, and however that one is aligned.
pub proof fn nearest_leaves_its_axis_alone(call: Call, axis: Axis) {
  spec before = call.areas.map(area => area.offset)
  spec after = outcome_of(call).offsets

  require call.alignment(axis) == :nearest
  require are_allowed(call.areas, before, axis)
  require is_in_view(call.areas, before, axis, 0, stretch_of(call.target, axis))

  claim every i in 0..call.areas.size { along(after[i], axis) == along(before[i], axis) }

  (tracks, target, request) = inputs_of(call, axis)
  in_view_is_seen(call.areas, before, axis, tracks, stretch_of(call.target, axis))
  chain.stays(tracks, target, request, 0)
}

// If some of the target is in view along an axis, nearest mode moves nothing on it, or else shows
// more. So it never loses the reader's place when no offsets would show more.
pub proof fn nearest_only_moves_to_show_more(call: Call, axis: Axis, before: [Point]) {
  spec after = outcome_of(call).offsets
  spec seen = length_in_view(call.areas, before, axis, 0, stretch_of(call.target, axis))

  require call.alignment(axis) == :nearest
  require before.size == call.areas.size and every i in 0..call.areas.size {
    along(before[i], axis) == line_of(call.areas[i], axis).current()
  }

  require seen > 0

  claim length_in_view(call.areas, after, axis, 0, stretch_of(call.target, axis)) > seen
    or every i in 0..call.areas.size { along(after[i], axis) == along(before[i], axis) }

  (tracks, target, request) = inputs_of(call, axis)
  (resting, scrolled) = (tracks_at(call, before, axis), tracks_at(call, after, axis))
  length_is_seen(call.areas, before, axis, resting, 0, stretch_of(call.target, axis))
  length_is_seen(call.areas, after, axis, scrolled, 0, stretch_of(call.target, axis))
  if call.areas.size > 0 {
    if chain.could_show(tracks, target, seen + 1, 0) {
      chain.keeps_size(tracks, scrolled, target, request, seen + 1, 0)
    } else {
      chain.keeps_place(tracks, resting, target, request, seen, 0)
    }
  }
}

// Asking again gives the same offsets, in every alignment.
pub proof fn asking_twice_changes_nothing(call: Call) {
  spec first = outcome_of(call)
  spec scrolled = with_offsets(call.areas, first.offsets)

  claim outcome_of(Call { ..call, areas: scrolled }).offsets == first.offsets

  prove every i in 0..call.areas.size {
    outcome_of(Call { ..call, areas: scrolled }).offsets[i] == first.offsets[i]
  } by {
    settles_along(call, :x, i)
    settles_along(call, :y, i)
  }
}

// Start and end bring that edge of the target into view, if any offsets that are in range and keep
// the holds would.
pub proof fn asked_edge_is_in_view(call: Call, axis: Axis, other: [Point]) {
  spec alignment = call.alignment(axis)
  spec offsets = outcome_of(call).offsets
  spec edge = stretch_of(call.target, axis).edge(asks_for_high_edge(call.areas, axis, alignment))

  require alignment is :start | :end
  require are_allowed(call.areas, other, axis) and is_in_view(call.areas, other, axis, 0, edge)

  claim is_in_view(call.areas, offsets, axis, 0, edge)

  (tracks, target, request) = inputs_of(call, axis)
  (scrolled, moved) = (tracks_at(call, offsets, axis), tracks_at(call, other, axis))
  in_view_is_seen(call.areas, other, axis, moved, edge)
  in_view_is_seen(call.areas, offsets, axis, scrolled, edge)
  if edge.low == edge.high {
    chain.shows_the_most(tracks, scrolled, moved, target, request)
  } else {
    chain.seen_is_reachable(tracks, moved, 0)
    chain.keeps_edge(tracks, scrolled, target, request, 0)
  }
}

// With start or end, snap points make no difference to which piece of the target is seen. So none
// can leave the reader of a long target farther from the edge that was asked for.
pub proof fn snaps_hide_no_edge(call: Call, axis: Axis, other: List<Area>) {
  require call.alignment(axis) is :start | :end
  require stretch_of(call.target, axis).low < stretch_of(call.target, axis).high
  require differ_in_snaps(call.areas, other, axis)

  spec outcome = outcome_of(call)
  spec rival = outcome_of(Call { ..call, areas: other })

  claim outcome.visibility == rival.visibility

  (tracks, target, request) = inputs_of(call, axis)
  (scrolled, moved) =
    (with_offsets(call.areas, outcome.offsets), with_offsets(other, rival.offsets))
  prove tracks_of(call.areas, across(axis)) == tracks_of(other, across(axis))
  prove tracks_of(scrolled, across(axis)) == tracks_of(moved, across(axis))
  (after, other_after) = (tracks_of(scrolled, axis), tracks_of(moved, axis))
  chain.shows_alike(tracks, after, tracks_of(other, axis), other_after, target, request, 0)
}

// No target, alignment, snap point or room moves an area along an axis that's held. If it was out
// of range, it's only pulled in.
pub proof fn held_area_stays(call: Call, axis: Axis, i: Int) {
  require 0 <= i < call.areas.size and line_of(call.areas[i], axis).is_held

  spec line = line_of(call.areas[i], axis)
  spec landed = along(outcome_of(call).offsets[i], axis)

  claim landed == line.current()
  claim if 0 <= line.offset <= line.last_offset() { landed == line.offset }
}

// Holding areas on one axis changes no offset on the other.
pub proof fn holds_leave_the_other_axis_alone(call: Call, axis: Axis, other: List<Area>) {
  require differ_in_holds(call.areas, other, axis)

  spec offsets = outcome_of(call).offsets
  spec rival = outcome_of(Call { ..call, areas: other }).offsets

  claim every i in 0..call.areas.size {
    along(offsets[i], across(axis)) == along(rival[i], across(axis))
  }

  prove tracks_of(call.areas, across(axis)) == tracks_of(other, across(axis))
}

// ---- Rules of one area: the steps by which it lands ----

// Steps 1 and 2. Each area shows as much as any offset that it allows would, or else comes as near
// as it can. One that has nothing to show, or nowhere to show it, stays where it is. In nearest
// mode, so does one that already shows enough to fill the shortest opening outside it.
pub proof fn each_area_shows_the_most(call: Call, axis: Axis, i: Int, rival: Int) {
  require 0 <= i < call.areas.size and line_of(call.areas[i], axis).allows(rival)

  spec offsets = outcome_of(call).offsets
  spec landed = along(offsets[i], axis)
  spec alignment = call.alignment(axis)

  claim if view_of(call, offsets, axis, i) is some(view)
      and not (alignment == :nearest and view.shows_enough()) {
    view.shown(landed) >= view.shown(rival)
  } else {
    landed == line_of(call.areas[i], axis).current()
  }

  area_meets_the_rules(call, axis, i, rival)
}

// Step 3. If a snap point that the area heeds would show as much, it lands on one that it heeds,
// unless it's held or nearest mode leaves it alone. Where nothing can be shown, a snap point only
// counts if it comes as near as the area can.
pub proof fn each_area_snaps(call: Call, axis: Axis, i: Int, snap: Int) {
  require 0 <= i < call.areas.size and line_of(call.areas[i], axis).snaps_at(snap)
  require line_of(call.areas[i], axis).allows(snap)

  spec offsets = outcome_of(call).offsets
  spec landed = along(offsets[i], axis)
  spec alignment = call.alignment(axis)

  claim if view_of(call, offsets, axis, i) is some(view)
      and view.heeds(snap, alignment)
      and view.shown(snap) >= view.shown(landed) {
    view.heeds(landed, alignment) or (alignment == :nearest and landed == view.line.current())
  }

  area_meets_the_rules(call, axis, i, snap)
}

// Step 4. Each area falls short of the room by as little as it may, unless nearest mode leaves it
// alone. On a snap point that it heeds, that's the least of those that show as much. Otherwise it's
// the least of all the offsets that do.
pub proof fn each_area_leaves_the_most_room(call: Call, axis: Axis, i: Int, rival: Int) {
  require 0 <= i < call.areas.size and line_of(call.areas[i], axis).allows(rival)

  spec offsets = outcome_of(call).offsets
  spec landed = along(offsets[i], axis)
  spec alignment = call.alignment(axis)

  claim if view_of(call, offsets, axis, i) is some(view)
      and view.shown(rival) >= view.shown(landed)
      and (view.heeds(rival, alignment) or not view.heeds(landed, alignment)) {
    view.shortfall(landed) <= view.shortfall(rival)
      or (alignment == :nearest and landed == view.line.current())
  }

  area_meets_the_rules(call, axis, i, rival)
}

// If an area is asked for no room, or has nothing spare, then no offset falls short. So room drops
// out of the steps.
pub proof fn no_room_changes_no_rule(view: View, offset: Int) {
  claim if (view.room.low == 0 and view.room.high == 0)
      or view.part.high - view.part.low >= view.opening.high - view.opening.low {
    view.shortfall(offset) == 0
  }
}

// Step 5. Each area lands as close to what the alignment asks for as it may without giving up room.
pub proof fn each_area_is_aligned(call: Call, axis: Axis, i: Int, rival: Int) {
  require 0 <= i < call.areas.size and line_of(call.areas[i], axis).allows(rival)

  spec offsets = outcome_of(call).offsets
  spec landed = along(offsets[i], axis)
  spec alignment = call.alignment(axis)
  spec found = view_of(call, offsets, axis, i)

  // On a snap point that it heeds, it's the closest of those that show as much and fall no
  // shorter of the room. Otherwise it's the closest of all the offsets that do.
  claim if found is some(view)
      and view.shown(rival) >= view.shown(landed)
      and view.shortfall(rival) <= view.shortfall(landed)
      and (view.heeds(rival, alignment) or not view.heeds(landed, alignment)) {
    view.is_as_close(landed, rival, alignment)
  }

  // Only room, a heeded snap point or the range keeps start, center or end from being exact.
  claim if found is some(view)
      and alignment != :nearest
      and not view.heeds(landed, alignment)
      and view.shortfall(rival) <= view.shortfall(landed) {
    view.is_as_close(landed, rival, alignment)
  }

  // Step 2. Nearest mode only moves to show more of the target, or to get nearer, and never just to
  // snap or to leave room.
  claim if found is some(view) and alignment == :nearest and landed != view.line.current() {
    view.shown(landed) > view.shown(view.line.current())
  }

  area_meets_the_rules(call, axis, i, rival)
}

// The steps leave an area no choice. Where it lands meets their rules against any other offset, and
// no other offset meets them against that one.
pub proof fn each_area_has_one_offset(call: Call, axis: Axis, i: Int, other: Int) {
  require 0 <= i < call.areas.size and line_of(call.areas[i], axis).allows(other)

  spec offsets = outcome_of(call).offsets
  spec landed = along(offsets[i], axis)
  spec alignment = call.alignment(axis)

  claim if view_of(call, offsets, axis, i) is some(view) {
    view.meets_rules(landed, other, alignment)
      and (other == landed or not view.meets_rules(other, landed, alignment))
  }

  area_meets_the_rules(call, axis, i, other)
}

// ---- Rules of one area: what a user would miss ----

// An area never scrolls to rest between snap
// points when one of them would let the whole target be seen.
pub proof fn no_good_snap_is_missed(call: Call, axis: Axis, i: Int, other: [Point]) {
  require 0 <= i < call.areas.size

  spec offsets = outcome_of(call).offsets
  spec landed = along(offsets[i], axis)
  spec alignment = call.alignment(axis)
  spec line = line_of(call.areas[i], axis)

  claim if also_shows_all(call.areas, offsets, other, axis, call.target, i)
      and line.snaps_at(along(other[i], axis)) {
    line.snaps_at(landed) or (alignment == :nearest and landed == line.current())
  } by {
    other_shows_the_part(call, offsets, other, axis, i)
    each_area_snaps(call, axis, i, along(other[i], axis))
  }
}

// If an offset that it allows would leave all the room that was asked for, then the area does,
// unless it lands on a snap point or nearest mode leaves it alone.
pub proof fn no_room_is_withheld(call: Call, axis: Axis, i: Int, rival: Int) {
  require 0 <= i < call.areas.size and line_of(call.areas[i], axis).allows(rival)

  spec offsets = outcome_of(call).offsets
  spec landed = along(offsets[i], axis)
  spec alignment = call.alignment(axis)

  claim if view_of(call, offsets, axis, i) is some(view) and view.leaves_all_room(rival) {
    view.leaves_all_room(landed)
      or view.line.snaps_at(landed)
      or (alignment == :nearest and landed == view.line.current())
  } by {
    each_area_shows_the_most(call, axis, i, rival)
    each_area_leaves_the_most_room(call, axis, i, rival)
  }
}

// Take any other way for an area to show the whole target, that
// gives up neither a snap point nor any room. It moves the area no less than nearest mode does, and
// brings the target no closer to the edge than start or end does.
pub proof fn no_better_landing_is_missed(call: Call, axis: Axis, i: Int, other: [Point]) {
  require 0 <= i < call.areas.size and other.size == call.areas.size

  spec offsets = outcome_of(call).offsets
  spec landed = along(offsets[i], axis)
  spec rival = along(other[i], axis)
  spec alignment = call.alignment(axis)
  spec line = line_of(call.areas[i], axis)
  spec gives_up_room =
    view_of(call, offsets, axis, i) is some(view) and view.shortfall(rival) > view.shortfall(landed)

  claim if also_shows_all(call.areas, offsets, other, axis, call.target, i)
      and (line.snaps_at(rival) or not line.snaps_at(landed))
      and not gives_up_room {
    match alignment {
      :nearest => (landed - line.current()).abs() <= (rival - line.current()).abs()
      :start => landed >= rival  // A higher offset draws the target closer to the start.
      :center => true            // Only an opening says where the middle is.
      :end => landed <= rival
    }
  } by {
    other_shows_the_part(call, offsets, other, axis, i)
    each_area_is_aligned(call, axis, i, rival)
  }
}
