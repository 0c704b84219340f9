// The terms that proved.stet uses for its rules. They only read the fields that a
// caller fills in. They must call none of the package's code, or a slip there would change the
// rules along with it.
import ./intoview { Alignment, Area, Coordinate, Insets, Point, Rect, Visibility }

pub type Axis = x | y

pub spec fn across(axis: Axis) -> Axis {
  if axis == :x { :y } else { :x }
}

// The arguments of one call of `scroll_into_view`.
pub data Call {
  areas: List<Area>,
  target: Rect,
  horizontal: Alignment,
  vertical: Alignment,
  room: Insets,
}

pub spec fn Call.alignment(self, axis: Axis) -> Alignment {
  if axis == :x { @horizontal } else { @vertical }
}

pub spec fn along(point: Point, axis: Axis) -> Int {
  if axis == :x { point.x } else { point.y }
}

// From left to right, or from top to bottom.
pub spec data Stretch { low: Int, high: Int }

pub spec fn stretch_of(rect: Rect, axis: Axis) -> Stretch {
  match axis {
    :x => Stretch { low: rect.x, high: rect.x + rect.width }
    :y => Stretch { low: rect.y, high: rect.y + rect.height }
  }
}

pub spec fn Stretch.moved(self, distance: Int) -> Stretch {
  Stretch { low: @low + distance, high: @high + distance }
}

pub spec fn Stretch.contains(self, other: Stretch) -> Bool {
  @low <= other.low and other.high <= @high
}

pub type Side = before | after

// The units of the screen that a stretch is drawn on. A caret has none of its own, so it needs one
// that's beside it.
pub spec fn Stretch.units(self, side: Side) -> Stretch {
  if @low < @high { return self }
  match side {
    :before => Stretch { low: @low - 1, high: @low }
    :after => Stretch { low: @low, high: @low + 1 }
  }
}

// One axis of an area.
pub spec data Line {
  position: Int,
  overflow: Int,       // It's negative if the content is smaller than the frame.
  uncovered: Stretch,  // It's measured from the frame's left or top.
  offset: Int,
  is_reversed: Bool,
  is_held: Bool,
  snaps: List<Coordinate>,
}

pub spec fn line_of(area: Area, axis: Axis) -> Line {
  match axis {
    :x => Line {
      position: area.frame.x,
      overflow: area.content.width - area.frame.width,
      uncovered: Stretch { low: area.covered.left, high: area.frame.width - area.covered.right },
      offset: area.offset.x,
      is_reversed: area.is_reversed_x,
      is_held: area.is_held_x,
      snaps: area.snaps_x,
    }
    :y => Line {
      position: area.frame.y,
      overflow: area.content.height - area.frame.height,
      uncovered: Stretch { low: area.covered.top, high: area.frame.height - area.covered.bottom },
      offset: area.offset.y,
      is_reversed: area.is_reversed_y,
      is_held: area.is_held_y,
      snaps: area.snaps_y,
    }
  }
}

pub spec fn Line.last_offset(self) -> Int { max(@overflow, 0) }
spec fn Line.pulled_in(self, offset: Int) -> Int { min(max(offset, 0), @last_offset()) }

// Where the area starts from. An offset that's out of range is first pulled to the nearer end.
pub spec fn Line.current(self) -> Int { @pulled_in(@offset) }

// Says that the area may be scrolled to an offset. That's any in range, unless it's held.
pub spec fn Line.allows(self, offset: Int) -> Bool {
  if @is_held { offset == @current() } else { 0 <= offset <= @last_offset() }
}

// A snap point that's out of range stands for that end of the range.
pub spec fn Line.snaps_at(self, offset: Int) -> Bool {
  any snap in @snaps { @pulled_in(snap) == offset }
}

// How far an offset moves the content from the frame's left or top.
pub spec fn Line.shift(self, offset: Int) -> Int {
  if @is_reversed { offset - @overflow } else { -offset }
}

// Says that there's an offset for each area, and that on one axis they're in range and keep any
// holds.
pub spec fn are_allowed(areas: [Area], offsets: [Point], axis: Axis) -> Bool {
  offsets.size == areas.size
    and every i in 0..areas.size { line_of(areas[i], axis).allows(along(offsets[i], axis)) }
}

// Says that some offsets draw a stretch of area i's content clear of the covers of that area, and
// of each one outside it. The other axis may still hide it.
pub spec fn is_in_view(
  areas: [Area],
  offsets: [Point],
  axis: Axis,
  i: Int,
  stretch: Stretch,
) -> Bool {
  is_clear(areas, offsets, axis, i, stretch.units(:before))
    or is_clear(areas, offsets, axis, i, stretch.units(:after))
}

// The same for a stretch that has some size.
pub spec fn is_clear(
  areas: [Area],
  offsets: [Point],
  axis: Axis,
  i: Int,
  stretch: Stretch,
) -> Bool {
  decreases areas.size - i

  area = areas.get(i) else return true
  offset = offsets.get(i) else return false
  line = line_of(area, axis)
  drawn = stretch.moved(line.shift(along(offset, axis)))

  line.uncovered.contains(drawn)
    and is_clear(areas, offsets, axis, i + 1, drawn.moved(line.position))
}

// Says that a rectangle is in view along both axes, at the offsets that the areas have.
pub spec fn can_be_seen(areas: [Area], rect: Rect) -> Bool {
  offsets = areas.map(area => area.offset)
  is_in_view(areas, offsets, :x, 0, stretch_of(rect, :x))
    and is_in_view(areas, offsets, :y, 0, stretch_of(rect, :y))
}

// A piece has some width and height, unless the rectangle that it's from has none.
pub spec fn is_piece_of(piece: Rect, rect: Rect) -> Bool {
  rect.x <= piece.x
    and piece.x + piece.width <= rect.x + rect.width
    and rect.y <= piece.y
    and piece.y + piece.height <= rect.y + rect.height
    and (piece.width > 0 or rect.width == 0)
    and (piece.height > 0 or rect.height == 0)
}

// The width and the height of the piece that's reported as visible.
pub spec fn size_seen(seen: Visibility, target: Rect) -> (Int, Int)? {
  match seen {
    :hidden => none
    :partial(piece) => (Int(piece.width), Int(piece.height))
    :whole => (Int(target.width), Int(target.height))
  }
}

// How much of a stretch of area i's content some offsets draw clear of the covers of that area, and
// of each one outside it.
pub spec fn length_in_view(
  areas: [Area],
  offsets: [Point],
  axis: Axis,
  i: Int,
  stretch: Stretch,
) -> Int {
  decreases areas.size - i

  area = areas.get(i) else return stretch.high - stretch.low
  offset = offsets.get(i) else return 0
  line = line_of(area, axis)
  drawn = stretch.moved(line.shift(along(offset, axis))).cut_to(line.uncovered) else return 0

  length_in_view(areas, offsets, axis, i + 1, drawn.moved(line.position))
}

spec fn is_innermost_reversed(areas: [Area], axis: Axis) -> Bool {
  areas.first() is some(innermost) and line_of(innermost, axis).is_reversed
}

// Says that start or end asks for the target's right or bottom, going by the innermost area's
// direction.
pub spec fn asks_for_high_edge(areas: [Area], axis: Axis, alignment: Alignment) -> Bool {
  alignment == if is_innermost_reversed(areas, axis) { :start } else { :end }
}

// The unit just inside one edge of a stretch. A caret is its own edge.
pub spec fn Stretch.edge(self, is_high: Bool) -> Stretch {
  if is_high {
    Stretch { low: max(@high - 1, @low), high: @high }
  } else {
    Stretch { low: @low, high: min(@low + 1, @high) }
  }
}

// Says that `other` is another way for area i to show the whole target along an axis: the areas
// inside it are left at `offsets`, and the rest are anywhere that their ranges and holds allow.
pub spec fn also_shows_all(
  areas: [Area],
  offsets: [Point],
  other: [Point],
  axis: Axis,
  target: Rect,
  i: Int,
) -> Bool {
  0 <= i < areas.size
    and offsets.size == areas.size
    and are_allowed(areas, other, axis)
    and is_in_view(areas, other, axis, 0, stretch_of(target, axis))
    and every j in 0..i { along(other[j], axis) == along(offsets[j], axis) }
}

// Says that two chains are the same, apart from their snap points on one axis.
pub spec fn differ_in_snaps(areas: [Area], other: [Area], axis: Axis) -> Bool {
  other.size == areas.size and every i in 0..areas.size {
    other[i] == match axis {
      :x => Area { ..areas[i], snaps_x: other[i].snaps_x }
      :y => Area { ..areas[i], snaps_y: other[i].snaps_y }
    }
  }
}

// Says that two chains are the same, apart from their areas' own room.
pub spec fn differ_in_room(areas: [Area], other: [Area]) -> Bool {
  other.size == areas.size
    and every i in 0..areas.size { other[i] == Area { ..areas[i], room: other[i].room } }
}

// Says that two chains are the same, apart from which areas are held on one axis.
pub spec fn differ_in_holds(areas: [Area], other: [Area], axis: Axis) -> Bool {
  other.size == areas.size and every i in 0..areas.size {
    other[i] == match axis {
      :x => Area { ..areas[i], is_held_x: other[i].is_held_x }
      :y => Area { ..areas[i], is_held_y: other[i].is_held_y }
    }
  }
}

// How much two stretches have in common. If they're apart, it's negative by the gap between them.
pub spec fn Stretch.overlap(self, other: Stretch) -> Int {
  min(@high, other.high) - max(@low, other.low)
}

// What two stretches have in common, if that's at least a unit.
pub spec fn Stretch.cut_to(self, other: Stretch) -> Stretch? {
  if @overlap(other) < 1 { return none }
  Stretch { low: max(@low, other.low), high: min(@high, other.high) }
}

// What an opening shows of a stretch. If it only shows one side of a caret, then that side's unit
// stands for the caret from there on.
spec fn Stretch.through(self, opening: Stretch) -> Stretch? {
  (before, after) = (@units(:before).cut_to(opening), @units(:after).cut_to(opening))
  if @low == @high and before is not none and after is not none { return self }
  before else after
}

// An area's opening is the stretch of its frame that's uncovered, and that the areas outside it
// could scroll into view while keeping their holds.
pub spec fn opening_of(areas: [Area], axis: Axis, i: Int) -> Stretch? {
  decreases areas.size - i

  line = line_of(try areas.get(i), axis)
  if line.uncovered.low >= line.uncovered.high { return none }
  if i + 1 == areas.size { return line.uncovered }

  outer = line_of(areas[i + 1], axis)
  outer_opening = try opening_of(areas, axis, i + 1)
  first = outer.shift(if outer.is_held { outer.current() } else { 0 })
  last = outer.shift(if outer.is_held { outer.current() } else { outer.last_offset() })
  reach = Stretch {
    low: outer_opening.low - max(first, last),
    high: outer_opening.high - min(first, last),
  }

  line.uncovered.cut_to(reach.moved(-line.position))
}

// The length of the shortest opening among area i and those outside it.
pub spec fn shortest_opening(areas: [Area], axis: Axis, i: Int) -> Int? {
  decreases areas.size - i

  opening = try opening_of(areas, axis, i)
  length = opening.high - opening.low
  min(length, shortest_opening(areas, axis, i + 1) else length)
}

// Area i's part is what some offsets show of the target through the openings inside it, as a
// stretch of its content.
pub spec fn part_of(
  areas: [Area],
  offsets: [Point],
  axis: Axis,
  target: Stretch,
  i: Int,
) -> Stretch? {
  decreases i

  if i <= 0 { return target }
  inner = line_of(try areas.get(i - 1), axis)
  part = try part_of(areas, offsets, axis, target, i - 1)
  drawn = part.moved(inner.shift(along(try offsets.get(i - 1), axis)))
  shown = try drawn.through(try opening_of(areas, axis, i - 1))
  shown.moved(inner.position)
}

// A length to the left and the right of something, or above and below it.
pub spec data Gaps { low: Int, high: Int }

// The room that an area is asked for. On each side, it's the larger of its own and the request's.
pub spec fn room_of(area: Area, room: Insets, axis: Axis) -> Gaps {
  match axis {
    :x => Gaps { low: max(area.room.left, room.left), high: max(area.room.right, room.right) }
    :y => Gaps { low: max(area.room.top, room.top), high: max(area.room.bottom, room.bottom) }
  }
}

// What one area has to show on one axis, where, and with how much room.
pub spec data View {
  line: Line,
  opening: Stretch,
  part: Stretch,
  room: Gaps,
  is_innermost_reversed: Bool,
  shortest_outer_opening: Int?,  // It's none for the outermost area.
}

// It's none if area i has no opening, or the areas inside it show nothing. It doesn't depend on the
// area's own offset.
pub spec fn view_of(call: Call, offsets: [Point], axis: Axis, i: Int) -> View? {
  areas = call.areas
  View {
    line: line_of(try areas.get(i), axis),
    opening: try opening_of(areas, axis, i),
    part: try part_of(areas, offsets, axis, stretch_of(call.target, axis), i),
    room: room_of(try areas.get(i), call.room, axis),
    is_innermost_reversed: is_innermost_reversed(areas, axis),
    shortest_outer_opening: shortest_opening(areas, axis, i + 1),
  }
}

// How much of the part an offset shows. If it shows none, that's negative by how far it falls
// short.
pub spec fn View.shown(self, offset: Int) -> Int {
  @part.moved(@line.shift(offset)).overlap(@opening)
}

// Says that the area already shows enough of its part to fill the shortest opening outside it.
pub spec fn View.shows_enough(self) -> Bool {
  @shortest_outer_opening is some(length) and @shown(@line.current()) >= length
}

spec fn View.is_long(self) -> Bool { @part.high - @part.low > @opening.high - @opening.low }

// Says that an offset is a snap point that the area pays heed to. That's any of them, unless the
// part is longer than the opening.
pub spec fn View.heeds(self, offset: Int, alignment: Alignment) -> Bool {
  if not @line.snaps_at(offset) { return false }
  if not @is_long() { return true }

  drawn = @part.moved(@line.shift(offset))
  match alignment {
    :nearest => true
    :start | :end => false
    :center => 2 * @opening.low <= drawn.low + drawn.high <= 2 * @opening.high  // The exact middle.
  }
}

// What an offset leaves between the part and each edge of the opening. A gap is negative if the
// part crosses that edge.
pub spec fn View.gaps(self, offset: Int) -> Gaps {
  drawn = @part.moved(@line.shift(offset))
  Gaps { low: drawn.low - @opening.low, high: @opening.high - drawn.high }
}

// Says that an offset leaves all the room that was asked for, with no sharing.
pub spec fn View.leaves_all_room(self, offset: Int) -> Bool {
  gaps = @gaps(offset)
  gaps.low >= @room.low and gaps.high >= @room.high
}

// The room after any sharing.
pub spec fn View.shared_room(self) -> Gaps {
  spare = (@opening.high - @opening.low) - (@part.high - @part.low)
  if spare <= 0 { return Gaps { low: 0, high: 0 } }
  if @room.low + @room.high <= spare { return @room }

  // An odd unit goes to the side where the area starts, and what one side leaves goes to the other.
  low_half = if @line.is_reversed { spare / 2 } else { spare - spare / 2 }
  high_half = spare - low_half
  if @room.low < low_half { return Gaps { low: @room.low, high: spare - @room.low } }
  if @room.high < high_half { return Gaps { low: spare - @room.high, high: @room.high } }
  Gaps { low: low_half, high: high_half }
}

// How much of that room an offset fails to leave, on both sides together.
pub spec fn View.shortfall(self, offset: Int) -> Int {
  (room, gaps) = (@shared_room(), @gaps(offset))
  max(room.low - max(gaps.low, 0), 0) + max(room.high - max(gaps.high, 0), 0)
}

// How far an offset is from what an alignment asks for without room.
pub spec fn View.miss(self, offset: Int, alignment: Alignment) -> Int {
  gaps = @gaps(offset)

  // For a long part, start and end go by the innermost area's direction. Center never does.
  is_reversed = if @is_long() and alignment is :start | :end {
    @is_innermost_reversed
  } else {
    @line.is_reversed
  }

  (start_gap, end_gap) = if is_reversed { (gaps.high, gaps.low) } else { (gaps.low, gaps.high) }

  match alignment {
    :nearest => (offset - @line.current()).abs()
    :start => start_gap.abs()
    :center => (start_gap - end_gap).floor_div(2).abs()  // An odd unit goes in the start's gap.
    :end => end_gap.abs()
  }
}

// Of two offsets that miss by the same amount, the lower one wins.
pub spec fn View.is_as_close(self, offset: Int, rival: Int, alignment: Alignment) -> Bool {
  (miss, rival_miss) = (@miss(offset, alignment), @miss(rival, alignment))
  miss < rival_miss or (miss == rival_miss and offset <= rival)
}

// All that the rules for one area ask of an offset, when it's compared with a rival.
pub spec fn View.meets_rules(self, offset: Int, rival: Int, alignment: Alignment) -> Bool {
  current = @line.current()
  if alignment == :nearest and @shows_enough() { return offset == current }
  if @shown(offset) < @shown(rival) { return false }
  if alignment == :nearest and offset == current { return true }
  if alignment == :nearest and @shown(offset) <= @shown(current) { return false }
  if @shown(offset) > @shown(rival) { return true }

  // Of two that show as much, a heeded snap point wins, then the one that falls short of the room
  // by less, and then the closer one.
  (is_heeded, is_rival_heeded) = (@heeds(offset, alignment), @heeds(rival, alignment))
  if is_heeded != is_rival_heeded { return is_heeded }
  if @shortfall(offset) != @shortfall(rival) { return @shortfall(offset) < @shortfall(rival) }
  @is_as_close(offset, rival, alignment)
}
