// Compares the package with a search of every offset, in small random layouts. The search looks at
// one unit of the target at a time, and calls nothing of the package's.
import intoview {
  Alignment, Area, Coordinate, Extent, Insets, Point, Rect, Visibility, scroll_into_view,
  visibility, with_offsets,
}
import random { Rng }

const layouts_per_seed = 80

// One axis of an area, and of a target.
data Line {
  position: Int,
  viewport: Int,
  content: Int,
  offset: Int,
  covered_low: Int,
  covered_high: Int,
  is_reversed: Bool,
  is_held: Bool = false,
  snaps: List<Coordinate>,
  room_low: Int,
  room_high: Int,
  // How much more of each side, past its cover, the outer areas could never show.
  lost_low: Int = 0,
  lost_high: Int = 0,
}

data Goal { at: Int, size: Int, alignment: Alignment, room_low: Int, room_high: Int }

fn between(edit rng: Rng, low: Int, high: Int) -> Int { low + rng.below(high - low + 1) }

fn random_room(edit rng: Rng) -> Int { max(between(edit rng, -8, 5), 0) }

fn random_line(edit rng: Rng) -> Line {
  viewport = if rng.below(20) == 0 { 0 } else { between(edit rng, 3, 9) }
  content = between(edit rng, 4, 14)
  var snaps = List<Coordinate>()
  for _ in 0..rng.below(4) { snaps.push(between(edit rng, -1, 10)) }
  Line {
    position: between(edit rng, -2, 6),
    viewport,
    content,
    offset: between(edit rng, -1, max(content - viewport, 0) + 1),
    covered_low: max(between(edit rng, -3, 2), 0),
    covered_high: max(between(edit rng, -3, 3), 0),
    is_reversed: rng.below(2) == 0,
    snaps,
    room_low: random_room(edit rng),
    room_high: random_room(edit rng),
  }
}

// At least half of the chains have nothing held, however deep they are.
fn random_lines(edit rng: Rng, depth: Int) -> List<Line> {
  has_holds = rng.below(2) == 0
  var lines = List<Line>()
  for _ in 0..depth {
    lines.push(Line { ..random_line(edit rng), is_held: has_holds and rng.below(2) == 0 })
  }

  lines
}

fn random_goal(edit rng: Rng) -> Goal {
  size = if rng.below(4) == 0 { rng.below(12) } else { rng.below(4) }
  Goal {
    at: between(edit rng, -1, 9),
    size,
    alignment: Alignment.all[rng.below(4)],
    room_low: random_room(edit rng),
    room_high: random_room(edit rng),
  }
}

fn areas_of(xs: [Line], ys: [Line]) -> List<Area> {
  List.filled_by(xs.size, i => {
    (x, y) = (xs[i], ys[i])
    Area {
      frame: Rect { x: x.position, y: y.position, width: x.viewport, height: y.viewport },
      content: Extent { width: x.content, height: y.content },
      offset: Point { x: x.offset, y: y.offset },
      covered: Insets {
        top: y.covered_low,
        right: x.covered_high,
        bottom: y.covered_high,
        left: x.covered_low,
      },
      is_reversed_x: x.is_reversed,
      is_reversed_y: y.is_reversed,
      snaps_x: x.snaps,
      snaps_y: y.snaps,
      room: Insets { top: y.room_low, right: x.room_high, bottom: y.room_high, left: x.room_low },
      is_held_x: x.is_held,
      is_held_y: y.is_held,
    }
  })
}

fn room_of(x: Goal, y: Goal) -> Insets {
  Insets { top: y.room_low, right: x.room_high, bottom: y.room_high, left: x.room_low }
}

fn rect_of(x: Goal, y: Goal) -> Rect { Rect { x: x.at, y: y.at, width: x.size, height: y.size } }
fn Line.last_offset(self) -> Int { max(@content - @viewport, 0) }
fn Line.current(self) -> Int { @offset.clamp(0, @last_offset()) }
fn Line.low_edge(self) -> Int { @covered_low + @lost_low }
fn Line.high_edge(self) -> Int { @viewport - @covered_high - @lost_high }

// Where a position in the content is drawn, from the viewport's left or top.
fn Line.drawn_at(self, offset: Int, at: Int) -> Int {
  if @is_reversed { @viewport - (@content - at) + offset } else { at - offset }
}

// Says whether the unit of content that begins at `start` is on the screen.
fn is_unit_seen(lines: [Line], offsets: [Int], start: Int) -> Bool {
  var at = start
  for i, line in lines {
    at = line.drawn_at(offsets[i], at)
    if at < line.low_edge() or at >= line.high_edge() { return false }
    at += line.position
  }

  true
}

// The units of the target that can be seen. A caret counts as one, if a unit beside it is seen.
fn seen_units(lines: [Line], offsets: [Int], goal: Goal) -> List<Int> {
  List.filled_by(max(goal.size, 1), i => goal.at + i).filter(start => {
    is_unit_seen(lines, offsets, start)
      or (goal.size == 0 and is_unit_seen(lines, offsets, start - 1))
  })
}

fn most_units(lines: [Line], chosen: List<Int>, goal: Goal) -> Int {
  line = lines.get(chosen.size) else return seen_units(lines, chosen, goal).size
  var most = 0
  for offset in 0..=line.last_offset() {
    if line.is_held and offset != line.current() { continue }
    most = max(most, most_units(lines, chosen + [offset], goal))
  }

  most
}

fn expected_visibility(columns: [Int], rows: [Int], target: Rect) -> Visibility {
  x = columns.first() else return :hidden
  y = rows.first() else return :hidden
  part = Rect {
    x,
    y,
    width: min(columns.size, target.width),
    height: min(rows.size, target.height),
  }

  if part == target { :whole } else { :partial(part) }
}

fn check_axis(lines: [Line], offsets: [Int], goal: Goal) {
  for i, line in lines {
    expect 0 <= offsets[i] <= line.last_offset()
    if line.is_held { expect offsets[i] == line.current() }
  }

  expect seen_units(lines, offsets, goal).size == most_units(lines, [], goal)

  before = lines.map(line => line.current())
  if goal.alignment == :nearest and seen_units(lines, before, goal).size == max(goal.size, 1) {
    expect offsets == before
  }
}

test "a chain shows as much as any offsets would, says so, and then stays" (seed: u32) {
  var rng = random.new(seed)
  for _ in 0..layouts_per_seed {
    depth = between(edit rng, 1, 3)
    (xs, ys) = (random_lines(edit rng, depth), random_lines(edit rng, depth))
    (x, y) = (random_goal(edit rng), random_goal(edit rng))
    (areas, target) = (areas_of(xs, ys), rect_of(x, y))

    outcome = scroll_into_view(areas, target, x.alignment, y.alignment, room_of(x, y))
    new_xs = outcome.offsets.map(offset => Int(offset.x))
    new_ys = outcome.offsets.map(offset => Int(offset.y))
    check_axis(xs, new_xs, x)
    check_axis(ys, new_ys, y)

    expect outcome.visibility
      == expected_visibility(seen_units(xs, new_xs, x), seen_units(ys, new_ys, y), target)

    columns = seen_units(xs, xs.map(line => line.offset), x)
    rows = seen_units(ys, ys.map(line => line.offset), y)
    expect visibility(areas, target) == expected_visibility(columns, rows, target)

    scrolled = with_offsets(areas, outcome.offsets)
    expect scroll_into_view(scrolled, target, x.alignment, y.alignment, room_of(x, y)) == outcome
  }
}

// Twice the distance from where the alignment wants the target to where an offset draws it.
fn misalignment(line: Line, offset: Int, goal: Goal) -> Int {
  low_gap = line.drawn_at(offset, goal.at) - line.low_edge()
  high_gap = line.high_edge() - line.drawn_at(offset, goal.at + goal.size)
  match goal.alignment {
    :nearest => 2 * (offset - line.offset).abs()
    :start => 2 * (if line.is_reversed { high_gap } else { low_gap }).abs()
    :center => (low_gap - high_gap).abs()
    :end => 2 * (if line.is_reversed { low_gap } else { high_gap }).abs()
  }
}

// A target that's longer than the opening rules out some snap points, however much they show.
fn is_heeded(line: Line, snap: Int, goal: Goal) -> Bool {
  if goal.size <= line.high_edge() - line.low_edge() { return true }
  twice_middle = 2 * line.drawn_at(snap, goal.at) + goal.size
  match goal.alignment {
    :nearest => true
    :center => 2 * line.low_edge() <= twice_middle <= 2 * line.high_edge()
    :start | :end => false
  }
}

// Deals out the spare space a unit at a time, to each side that wants more, from the start's side.
fn shared_room(line: Line, goal: Goal) -> List<Int> {
  wanted = [max(line.room_low, goal.room_low), max(line.room_high, goal.room_high)]
  var given: List<Int> = [0, 0], side = if line.is_reversed { 1 } else { 0 }
  for _ in 0..max(line.high_edge() - line.low_edge() - goal.size, 0) {
    if given[side] == wanted[side] { side = 1 - side }
    if given[side] < wanted[side] { given[side] += 1 }
    side = 1 - side
  }

  given
}

// Counts the units of room, on both sides of the target, that an offset draws outside the opening.
fn shortfall(line: Line, offset: Int, goal: Goal) -> Int {
  room = shared_room(line, goal)
  before = Goal { ..goal, at: goal.at - room[0], size: room[0] }
  after = Goal { ..goal, at: goal.at + goal.size, size: room[1] }
  [before, after]
    .filter(gap => gap.size > 0)
    .sum(gap => gap.size - seen_units([line], [offset], gap).size)
}

// Returns none if the area isn't held, and no offset shows any of the target.
fn expected_offset(line: Line, goal: Goal) -> Int? {
  if line.is_held { return line.current() }
  most = most_units([line], [], goal)
  if most == 0 { return none }
  best = List
    .filled_by(line.last_offset() + 1, i => Int(i))
    .filter(offset => seen_units([line], [offset], goal).size == most)

  current = line.current()
  if goal.alignment == :nearest and best.has(current) { return current }

  preferred = try best.min_by(offset => misalignment(line, offset, goal))
  snaps = line.snaps.map(snap => snap.clamp(0, line.last_offset()))
  snapped = best.filter(offset => snaps.has(offset) and is_heeded(line, offset, goal))
  left = if snapped.is_empty() { best } else { snapped }
  left.min_by(offset => (shortfall(line, offset, goal), (offset - preferred).abs()))
}

test "one area picks the offset that a search picks" (seed: u32) {
  var rng = random.new(seed)
  for _ in 0..layouts_per_seed {
    (across, down) = (random_line(edit rng), random_line(edit rng))
    (x, y) = (random_goal(edit rng), random_goal(edit rng))
    outcome = scroll_into_view(
      areas_of([across], [down]),
      rect_of(x, y),
      x.alignment,
      y.alignment,
      room_of(x, y),
    )
    if expected_offset(across, x) is some(offset) { expect outcome.offsets[0].x == offset }
    if expected_offset(down, y) is some(offset) { expect outcome.offsets[0].y == offset }
  }
}

// Returns the first line, less each unit of its viewport that no offsets of the others would show.
// It's none if that leaves nothing.
fn reachable_part(lines: [Line], goal: Goal) -> Line? {
  line = lines[0]
  chain = [Line { ..line, content: line.viewport }] + lines[1..]
  open = List
    .filled_by(line.viewport, at => Int(at))
    .filter(at => most_units(chain, [], Goal { ..goal, at, size: 1 }) > 0)

  (low, high) = (try open.first(), 1 + try open.last())
  Line { ..line, lost_low: low - line.low_edge(), lost_high: line.high_edge() - high }
}

// Start and end go by the innermost area's direction, if the goal is longer than the opening.
fn goal_for(line: Line, innermost: Line, goal: Goal) -> Goal {
  fits = goal.size <= line.high_edge() - line.low_edge()
  if fits or line.is_reversed == innermost.is_reversed { return goal }
  match goal.alignment {
    :start => Goal { ..goal, alignment: :end }
    :end => Goal { ..goal, alignment: :start }
    :nearest | :center => goal
  }
}

// Says that nearest leaves a line alone, as it shows enough units to fill one of the outer lines.
fn shows_enough(line: Line, outer: [Line], goal: Goal) -> Bool {
  shown = min(seen_units([line], [line.current()], goal).size, goal.size)
  goal.alignment == :nearest and List.filled_by(outer.size, i => Int(i)).any(i => {
    reachable_part(outer[i..], goal) is some(open) and shown >= open.high_edge() - open.low_edge()
  })
}

// Searches each area in turn, for the units of the target that the one inside it shows.
fn expected_offsets(lines: [Line], target: Goal) -> List<Int> {
  var offsets = lines.map(line => line.current()), goal = target
  for i in 0..lines.size {
    line = reachable_part(lines[i..], goal) else break
    if not shows_enough(line, lines[i + 1..], goal) {
      offsets[i] = expected_offset(line, goal_for(line, lines[0], goal)) else closer_end(line, goal)
    }

    if goal.size == 0 {
      // If this area only shows one side of a caret, then the outer ones have to show that side.
      sides = seen_units([line], [offsets[i]], Goal { ..goal, at: goal.at - 1, size: 2 })
      if sides is [side] { goal = Goal { ..goal, at: side, size: 1 } }
    }

    units = seen_units([line], [offsets[i]], goal)
    first = units.first() else break
    at = line.position + line.drawn_at(offsets[i], first)
    goal = Goal { ..goal, at, size: min(units.size, goal.size) }
  }

  offsets
}

// The end of the range that comes closer to a target that no offset shows.
fn closer_end(line: Line, goal: Goal) -> Int {
  (centered, last) = (Goal { ..goal, alignment: :center }, line.last_offset())
  if misalignment(line, last, centered) < misalignment(line, 0, centered) { last } else { 0 }
}

test "each area of a chain picks the offset that a search picks" (seed: u32) {
  var rng = random.new(seed)
  for _ in 0..layouts_per_seed {
    depth = between(edit rng, 1, 4)
    (xs, ys) = (random_lines(edit rng, depth), random_lines(edit rng, depth))
    (x, y) = (random_goal(edit rng), random_goal(edit rng))
    outcome =
      scroll_into_view(areas_of(xs, ys), rect_of(x, y), x.alignment, y.alignment, room_of(x, y))
    expect outcome.offsets.map(offset => Int(offset.x)) == expected_offsets(xs, x)
    expect outcome.offsets.map(offset => Int(offset.y)) == expected_offsets(ys, y)
  }
}

test "start and end show the same piece of a target without any snap points" (seed: u32) {
  var rng = random.new(seed)
  for _ in 0..layouts_per_seed {
    depth = between(edit rng, 1, 4)
    (xs, ys) = (random_lines(edit rng, depth), random_lines(edit rng, depth))
    (x, y) = (random_goal(edit rng), random_goal(edit rng))
    (areas, target, room) = (areas_of(xs, ys), rect_of(x, y), room_of(x, y))
    unsnapped = areas.map(area => Area { ..area, snaps_x: [], snaps_y: [] })
    expect scroll_into_view(areas, target, :start, :end, room).visibility
      == scroll_into_view(unsnapped, target, :start, :end, room).visibility
  }
}

fn check_edge(lines: [Line], offsets: [Int], goal: Goal) {
  is_high = (goal.alignment == :start) == lines[0].is_reversed
  size = min(goal.size, 1)
  edge = Goal { ..goal, at: if is_high { goal.at + goal.size - size } else { goal.at }, size }
  expect seen_units(lines, offsets, edge).size == most_units(lines, [], edge)
}

test "start and end show that edge of a target whenever any offsets would" (seed: u32) {
  var rng = random.new(seed)
  for _ in 0..layouts_per_seed {
    depth = between(edit rng, 1, 3)
    (xs, ys) = (random_lines(edit rng, depth), random_lines(edit rng, depth))
    x = Goal { ..random_goal(edit rng), size: rng.below(12), alignment: :start }
    y = Goal { ..random_goal(edit rng), size: rng.below(12), alignment: :end }
    outcome = scroll_into_view(areas_of(xs, ys), rect_of(x, y), :start, :end, room_of(x, y))
    check_edge(xs, outcome.offsets.map(offset => Int(offset.x)), x)
    check_edge(ys, outcome.offsets.map(offset => Int(offset.y)), y)
  }
}

fn check_place_is_kept(lines: [Line], offsets: [Int], goal: Goal) {
  before = lines.map(line => line.current())
  seen = seen_units(lines, before, goal).size
  if seen > 0 and seen == most_units(lines, [], goal) { expect offsets == before }
}

test "nearest moves nothing if some of a target shows, and no offsets would show more" (seed: u32) {
  var rng = random.new(seed)
  for _ in 0..layouts_per_seed {
    depth = between(edit rng, 1, 3)
    (xs, ys) = (random_lines(edit rng, depth), random_lines(edit rng, depth))
    x = Goal { ..random_goal(edit rng), size: rng.below(12), alignment: :nearest }
    y = Goal { ..random_goal(edit rng), size: rng.below(12), alignment: :nearest }
    outcome = scroll_into_view(areas_of(xs, ys), rect_of(x, y), room: room_of(x, y))
    check_place_is_kept(xs, outcome.offsets.map(offset => Int(offset.x)), x)
    check_place_is_kept(ys, outcome.offsets.map(offset => Int(offset.y)), y)
  }
}
