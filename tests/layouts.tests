// Small random layouts for model.tests, and the package's answers for them.
import intoview {
  Alignment, Area, Coordinate, Extent, Insets, Outcome, Point, Rect, scroll_into_view,
}
import random { Rng }
import ./search { Goal, Line }

const layouts_per_seed = 80

// A chain of areas and a request, with the two axes kept apart.
pub data Layout { xs: List<Line>, ys: List<Line>, x: Goal, y: Goal }

pub fn random_layouts(seed: u32, max_depth: Int) -> List<Layout> {
  var rng = random.new(seed), layouts = List<Layout>()
  for _ in 0..layouts_per_seed { layouts.push(random_layout(edit rng, max_depth)) }
  layouts
}

// The same with fixed alignments, and with more of the targets too long to show.
pub fn long_target_layouts(
  seed: u32,
  max_depth: Int,
  horizontal: Alignment,
  vertical: Alignment,
) -> List<Layout> {
  var rng = random.new(seed), layouts = List<Layout>()
  for _ in 0..layouts_per_seed {
    layout = random_layout(edit rng, max_depth)
    x = Goal { ..layout.x, size: rng.below(12), alignment: horizontal }
    y = Goal { ..layout.y, size: rng.below(12), alignment: vertical }
    layouts.push(Layout { ..layout, x, y })
  }

  layouts
}

fn random_layout(edit rng: Rng, max_depth: Int) -> Layout {
  depth = between(edit rng, 1, max_depth)
  (xs, ys) = (random_lines(edit rng, depth), random_lines(edit rng, depth))
  (x, y) = (random_goal(edit rng), random_goal(edit rng))
  Layout { xs, ys, x, y }
}

// At least half of the chains have nothing held, however deep they are.
fn random_lines(edit rng: Rng, depth: Int) -> List<Line> {
  has_holds = rng.below(2) == 0
  var lines = List<Line>()
  for _ in 0..depth {
    lines.push(Line { ..random_line(edit rng), is_held: has_holds and rng.below(2) == 0 })
  }

  lines
}

fn random_line(edit rng: Rng) -> Line {
  frame = if rng.below(20) == 0 { 0 } else { between(edit rng, 3, 9) }
  content = between(edit rng, 4, 14)
  var snaps = List<Coordinate>()
  for _ in 0..rng.below(4) { snaps.push(between(edit rng, -1, 10)) }
  Line {
    position: between(edit rng, -2, 6),
    frame,
    content,
    offset: between(edit rng, -1, max(content - frame, 0) + 1),
    covered_low: max(between(edit rng, -3, 2), 0),
    covered_high: max(between(edit rng, -3, 3), 0),
    is_reversed: rng.below(2) == 0,
    snaps,
    room_low: random_room(edit rng),
    room_high: random_room(edit rng),
  }
}

fn random_goal(edit rng: Rng) -> Goal {
  size = if rng.below(4) == 0 { rng.below(12) } else { rng.below(4) }
  Goal {
    at: between(edit rng, -1, 9),
    size,
    alignment: Alignment.all[rng.below(4)],
    room_low: random_room(edit rng),
    room_high: random_room(edit rng),
  }
}

fn random_room(edit rng: Rng) -> Int { max(between(edit rng, -8, 5), 0) }

fn between(edit rng: Rng, low: Int, high: Int) -> Int { low + rng.below(high - low + 1) }

pub fn Layout.without_holds(self) -> Layout {
  Layout {
    ..self,
    xs: @xs.map(line => Line { ..line, is_held: false }),
    ys: @ys.map(line => Line { ..line, is_held: false }),
  }
}

pub fn Layout.areas(self) -> List<Area> {
  List.filled_by(@xs.size, i => {
    (x, y) = (@xs[i], @ys[i])
    Area {
      frame: Rect { x: x.position, y: y.position, width: x.frame, height: y.frame },
      content: Extent { width: x.content, height: y.content },
      offset: Point { x: x.offset, y: y.offset },
      covered: Insets {
        top: y.covered_low,
        right: x.covered_high,
        bottom: y.covered_high,
        left: x.covered_low,
      },
      is_reversed_x: x.is_reversed,
      is_reversed_y: y.is_reversed,
      snaps_x: x.snaps,
      snaps_y: y.snaps,
      room: Insets { top: y.room_low, right: x.room_high, bottom: y.room_high, left: x.room_low },
      is_held_x: x.is_held,
      is_held_y: y.is_held,
    }
  })
}

pub fn Layout.target(self) -> Rect { Rect { x: @x.at, y: @y.at, width: @x.size, height: @y.size } }

pub fn Layout.room(self) -> Insets {
  Insets { top: @y.room_low, right: @x.room_high, bottom: @y.room_high, left: @x.room_low }
}

pub fn Layout.outcome(self) -> Outcome {
  scroll_into_view(@areas(), @target(), @x.alignment, @y.alignment, @room())
}

// One axis of a layout, with the offsets that the package gives it.
pub data Answer { lines: List<Line>, goal: Goal, offsets: List<Int> }

// Returns the horizontal answer, and then the vertical one.
pub fn Layout.answers(self) -> [Answer; 2] {
  offsets = @outcome().offsets
  [
    Answer { lines: @xs, goal: @x, offsets: offsets.map(offset => Int(offset.x)) },
    Answer { lines: @ys, goal: @y, offsets: offsets.map(offset => Int(offset.y)) },
  ]
}
