// A slow search of every offset, which model.tests compares the package with. It looks at one unit
// of the target at a time. It must call nothing of the package's or of meaning.stet's, or one slip
// would change both.
import intoview { Alignment, Coordinate, Rect, Visibility }

// One axis of an area.
pub data Line {
  position: Int,
  frame: Int,
  content: Int,
  offset: Int,
  covered_low: Int,
  covered_high: Int,
  is_reversed: Bool,
  is_held: Bool = false,
  snaps: List<Coordinate>,
  room_low: Int,
  room_high: Int,
  // How much more of each side, past its cover, the outer areas could never show.
  lost_low: Int = 0,
  lost_high: Int = 0,
}

// One axis of a target, or of an area's part of it, and how it should be placed.
pub data Goal { at: Int, size: Int, alignment: Alignment, room_low: Int, room_high: Int }

pub fn Line.last_offset(self) -> Int { max(@content - @frame, 0) }
pub fn Line.current(self) -> Int { @offset.clamp(0, @last_offset()) }
fn Line.low_edge(self) -> Int { @covered_low + @lost_low }
fn Line.high_edge(self) -> Int { @frame - @covered_high - @lost_high }

// Where a position in the content is drawn, from the frame's left or top.
fn Line.drawn_at(self, offset: Int, at: Int) -> Int {
  if @is_reversed { @frame - (@content - at) + offset } else { at - offset }
}

// ---- What can be seen ----

// Says whether the unit of content that begins at `start` is on the screen.
fn is_unit_seen(lines: [Line], offsets: [Int], start: Int) -> Bool {
  var at = start
  for i, line in lines {
    at = line.drawn_at(offsets[i], at)
    if at < line.low_edge() or at >= line.high_edge() { return false }
    at += line.position
  }

  true
}

// The units of the target that can be seen. A caret counts as one, if a unit beside it is seen.
pub fn seen_units(lines: [Line], offsets: [Int], goal: Goal) -> List<Int> {
  List.filled_by(max(goal.size, 1), i => goal.at + i).filter(start => {
    is_unit_seen(lines, offsets, start)
      or (goal.size == 0 and is_unit_seen(lines, offsets, start - 1))
  })
}

// The most units that any offsets would show, once the first few have been chosen.
pub fn most_units(lines: [Line], chosen: List<Int>, goal: Goal) -> Int {
  line = lines.get(chosen.size) else return seen_units(lines, chosen, goal).size
  var most = 0
  for offset in 0..=line.last_offset() {
    if line.is_held and offset != line.current() { continue }
    most = max(most, most_units(lines, chosen + [offset], goal))
  }

  most
}

pub fn expected_visibility(columns: [Int], rows: [Int], target: Rect) -> Visibility {
  x = columns.first() else return :hidden
  y = rows.first() else return :hidden
  piece = Rect {
    x,
    y,
    width: min(columns.size, target.width),
    height: min(rows.size, target.height),
  }

  if piece == target { :whole } else { :partial(piece) }
}

// ---- Where each area of a chain lands ----

// Searches each area in turn, for the units of the target that the one inside it shows.
pub fn expected_offsets(lines: [Line], target: Goal) -> List<Int> {
  var offsets = lines.map(line => line.current()), goal = target
  for i in 0..lines.size {
    line = cut_to_opening(lines[i..], goal) else break
    if not shows_enough(line, lines[i + 1..], goal) {
      offsets[i] = expected_offset(line, goal_for(line, lines[0], goal)) else closer_end(line, goal)
    }

    if goal.size == 0 {
      // If this area only shows one side of a caret, then the outer ones have to show that side.
      sides = seen_units([line], [offsets[i]], Goal { ..goal, at: goal.at - 1, size: 2 })
      if sides is [side] { goal = Goal { ..goal, at: side, size: 1 } }
    }

    units = seen_units([line], [offsets[i]], goal)
    first = units.first() else break
    at = line.position + line.drawn_at(offsets[i], first)
    goal = Goal { ..goal, at, size: min(units.size, goal.size) }
  }

  offsets
}

// Returns the first line, less each unit of its frame that no offsets of the others would show.
// It's none if that leaves nothing.
fn cut_to_opening(lines: [Line], goal: Goal) -> Line? {
  line = lines[0]
  chain = [Line { ..line, content: line.frame }] + lines[1..]
  open = List
    .filled_by(line.frame, at => Int(at))
    .filter(at => most_units(chain, [], Goal { ..goal, at, size: 1 }) > 0)

  (low, high) = (try open.first(), 1 + try open.last())
  Line { ..line, lost_low: low - line.low_edge(), lost_high: line.high_edge() - high }
}

// Says that nearest leaves a line alone, as it shows enough units to fill one of the outer lines.
fn shows_enough(line: Line, outer: [Line], goal: Goal) -> Bool {
  shown = min(seen_units([line], [line.current()], goal).size, goal.size)
  goal.alignment == :nearest and List.filled_by(outer.size, i => Int(i)).any(i => {
    cut_to_opening(outer[i..], goal) is some(open) and shown >= open.high_edge() - open.low_edge()
  })
}

// Start and end go by the innermost area's direction, if the goal is longer than the opening.
fn goal_for(line: Line, innermost: Line, goal: Goal) -> Goal {
  fits = goal.size <= line.high_edge() - line.low_edge()
  if fits or line.is_reversed == innermost.is_reversed { return goal }
  match goal.alignment {
    :start => Goal { ..goal, alignment: :end }
    :end => Goal { ..goal, alignment: :start }
    :nearest | :center => goal
  }
}

// The end of the range that comes closer to a target that no offset shows.
fn closer_end(line: Line, goal: Goal) -> Int {
  (centered, last) = (Goal { ..goal, alignment: :center }, line.last_offset())
  if misalignment(line, last, centered) < misalignment(line, 0, centered) { last } else { 0 }
}

// ---- Where one area lands ----

// Returns none if the area isn't held, and no offset shows any of the target.
pub fn expected_offset(line: Line, goal: Goal) -> Int? {
  if line.is_held { return line.current() }
  most = most_units([line], [], goal)
  if most == 0 { return none }
  best = List
    .filled_by(line.last_offset() + 1, i => Int(i))
    .filter(offset => seen_units([line], [offset], goal).size == most)

  current = line.current()
  if goal.alignment == :nearest and best.has(current) { return current }

  preferred = try best.min_by(offset => misalignment(line, offset, goal))
  snaps = line.snaps.map(snap => snap.clamp(0, line.last_offset()))
  snapped = best.filter(offset => snaps.has(offset) and is_heeded(line, offset, goal))
  left = if snapped.is_empty() { best } else { snapped }
  left.min_by(offset => (shortfall(line, offset, goal), (offset - preferred).abs()))
}

// A target that's longer than the opening rules out some snap points, however much they show.
fn is_heeded(line: Line, snap: Int, goal: Goal) -> Bool {
  if goal.size <= line.high_edge() - line.low_edge() { return true }
  twice_middle = 2 * line.drawn_at(snap, goal.at) + goal.size
  match goal.alignment {
    :nearest => true
    :center => 2 * line.low_edge() <= twice_middle <= 2 * line.high_edge()
    :start | :end => false
  }
}

// Counts the units of room, on both sides of the target, that an offset draws outside the opening.
fn shortfall(line: Line, offset: Int, goal: Goal) -> Int {
  room = shared_room(line, goal)
  before = Goal { ..goal, at: goal.at - room[0], size: room[0] }
  after = Goal { ..goal, at: goal.at + goal.size, size: room[1] }
  [before, after]
    .filter(gap => gap.size > 0)
    .sum(gap => gap.size - seen_units([line], [offset], gap).size)
}

// Deals out the spare space a unit at a time, to each side that wants more, from the start's side.
fn shared_room(line: Line, goal: Goal) -> List<Int> {
  wanted = [max(line.room_low, goal.room_low), max(line.room_high, goal.room_high)]
  var given: List<Int> = [0, 0], side = if line.is_reversed { 1 } else { 0 }
  for _ in 0..max(line.high_edge() - line.low_edge() - goal.size, 0) {
    if given[side] == wanted[side] { side = 1 - side }
    if given[side] < wanted[side] { given[side] += 1 }
    side = 1 - side
  }

  given
}

// Twice the distance from where the alignment wants the target to where an offset draws it.
fn misalignment(line: Line, offset: Int, goal: Goal) -> Int {
  low_gap = line.drawn_at(offset, goal.at) - line.low_edge()
  high_gap = line.high_edge() - line.drawn_at(offset, goal.at + goal.size)
  match goal.alignment {
    :nearest => 2 * (offset - line.offset).abs()
    :start => 2 * (if line.is_reversed { high_gap } else { low_gap }).abs()
    :center => (low_gap - high_gap).abs()
    :end => 2 * (if line.is_reversed { low_gap } else { high_gap }).abs()
  }
}
