import intoview {
  Alignment, Area, Coordinate, Extent, Insets, Point, Rect, scroll_into_view, with_offsets,
}
import ./fixtures { held, largest }

const depth = 200_000

// One level of a deep chain. At offset 50, it shows all of the level inside it.
fn level(offset: Int = 0) -> Area {
  Area {
    frame: Rect { y: 50, width: 10, height: 10 },
    content: Extent { width: 10, height: 100 },
    offset: Point { y: offset },
  }
}

fn deep_chain(offset: Int, outermost_height: Int) -> List<Area> {
  outermost = Area { ..level(offset), frame: Rect { width: 10, height: outermost_height } }
  List.filled(depth - 1, level(offset)) + [outermost]
}

test "the far corner of the largest content is reached exactly" {
  area = Area {
    frame: Rect { x: -largest, y: -largest, width: 10, height: 10 },
    content: Extent { width: largest, height: largest },
    offset: Point { x: -largest, y: largest },
    covered: Insets { left: 1, top: 1 },
    is_reversed_y: true,
    snaps_x: [-largest, largest],
  }

  target = Rect { x: largest - 3, y: largest - 3, width: 3, height: 3 }
  outcome = scroll_into_view([area], target)
  expect outcome.offsets == [Point { x: largest - 10, y: 0 }]
  expect outcome.visibility == :whole
}

test "any layout at all settles in range" (
  drawn: List<Area>,
  target: Rect,
  x: Alignment,
  y: Alignment,
  room: Insets,
) {
  // Few long chains are drawn with nothing held, so each is tried that way too.
  released = drawn.map(area => Area { ..area, is_held_x: false, is_held_y: false })
  areas = if each(false, true) { released } else { drawn }
  outcome = scroll_into_view(areas, target, x, y, room)
  for i, area in areas {
    expect 0 <= outcome.offsets[i].x <= max(area.content.width - area.frame.width, 0)
    expect 0 <= outcome.offsets[i].y <= max(area.content.height - area.frame.height, 0)
  }

  expect scroll_into_view(with_offsets(areas, outcome.offsets), target, x, y, room) == outcome
}

// Recursing over the areas would overflow the stack here, and a pass for each would take too long.
test "a very deep chain is scrolled all the way out" {
  area = Area { ..level(), snaps_y: [0, 50] }
  outcome = scroll_into_view(List.filled(depth, area), area.frame)
  expect outcome.offsets.count(offset => offset == Point { y: 50 }) == depth
  expect outcome.visibility == :whole
}

test "the closest of a million snap points is found" {
  area = Area {
    frame: Rect { width: 100, height: 10 },
    content: Extent { width: 7_000_000, height: 10 },
    snaps_x: List.filled_by(1_000_000, i => Coordinate(7_000_000 - 7 * i)),
  }

  target = Rect { x: 3_500_005, width: 10, height: 10 }
  expect scroll_into_view([area], target, :start).offsets == [Point { x: 3_500_000 }]
}

test "the middle of the longest target is found exactly, among a million snap points" {
  // The exact center is at half - 50.5, so offsets from half - 100 to half - 1 show the middle.
  half = largest / 2
  area = Area {
    frame: Rect { width: 100, height: 10 },
    content: Extent { width: largest, height: 10 },
    snaps_x: List.filled_by(1_000_000, i => Coordinate(half + 101 * (i - 500_000))),
  }

  target = Rect { width: largest - 1, height: 10 }
  expect scroll_into_view([area], target, :center).offsets == [Point { x: half - 51 }]
  expect scroll_into_view([area], target, :end).offsets == [Point { x: largest - 101 }]

  one_more = Area { ..area, snaps_x: area.snaps_x + [half - 1] }
  expect scroll_into_view([one_more], target, :center).offsets == [Point { x: half - 1 }]
}

test "the largest room is shared exactly, and weighed against a million snap points" {
  // Of the half - 9 that's spare, the start's side gets quarter - 4.
  (half, quarter) = (largest / 2, largest / 4)
  area = Area {
    frame: Rect { width: half, height: 10 },
    content: Extent { width: largest, height: 10 },
    room: Insets { left: largest },
  }

  (target, room) = (Rect { x: half, width: 9, height: 10 }, Insets { right: largest })
  expect scroll_into_view([area], target, :start, room: room).offsets == [Point { x: quarter + 4 }]

  snaps_x = List.filled_by(1_000_000, i => Coordinate(quarter + 7 * (i - 500_000)))
  expect scroll_into_view([Area { ..area, snaps_x }], target, :end, room: room).offsets
    == [Point { x: quarter + 7 }]
}

test "every area of a very deep chain leaves room" {
  target = Rect { y: 54, width: 10, height: 4 }
  outcome = scroll_into_view(List.filled(depth, level()), target, room: Insets { bottom: 2 })
  expect outcome.offsets.count(offset => offset == Point { y: 50 }) == depth
  expect outcome.visibility == :whole
}

test "a very deep chain is scrolled all the way out, through every second area that's held" {
  // A held area shows the bottom half of the one inside it, which puts the target there.
  areas = List.filled_by(depth, i => if i % 2 == 0 { level() } else { held(level(55)) })
  outcome = scroll_into_view(areas, Rect { y: 50, width: 10, height: 4 }, vertical: :start)
  expect outcome.offsets
    == List.filled_by(depth, i => Point { y: if i % 2 == 0 { 45 } else { 55 } })
  expect outcome.visibility == :whole
}

test "the largest content is held at its far end, whatever its million snap points" {
  area = Area {
    frame: Rect { width: 100, height: 10 },
    content: Extent { width: largest, height: 10 },
    offset: Point { x: largest },
    snaps_x: List.filled_by(1_000_000, i => Coordinate(largest - 101 - i)),
    is_held_x: true,
  }

  outcome = scroll_into_view([area], Rect { x: largest - 101, width: 2, height: 10 }, :start)
  expect outcome.offsets == [Point { x: largest - 100 }]
  expect outcome.visibility == :partial(Rect { x: largest - 100, width: 1, height: 10 })
}

test "the innermost area picks the edge for the outermost of a very deep chain" {
  var areas = deep_chain(0, 4)
  areas[0].is_reversed_y = true
  outcome = scroll_into_view(areas, Rect { y: 20, width: 10, height: 60 }, vertical: :start)
  expect outcome.offsets.last() == Point { y: 56 }
  expect outcome.visibility == :partial(Rect { y: 76, width: 10, height: 4 })
}

test "the outermost area of a very deep chain says what's enough for the innermost" {
  // The innermost shows the first 4 of the target.
  target = Rect { y: 56, width: 10, height: 30 }
  expect scroll_into_view(deep_chain(50, 4), target).offsets[0] == Point { y: 50 }
  expect scroll_into_view(deep_chain(50, 5), target).offsets[0] == Point { y: 56 }
}

test "what's enough is measured exactly in the largest areas" {
  half = largest / 2
  outer = Area {
    frame: Rect { width: half - 1, height: 10 },
    content: Extent { width: half, height: 10 },
  }

  inner = Area {
    frame: Rect { width: half, height: 10 },
    content: Extent { width: largest, height: 10 },
  }

  expect scroll_into_view([inner, outer], Rect { x: 1, width: half, height: 10 }).offsets
    == [Point {}, Point { x: 1 }]
  expect scroll_into_view([inner, outer], Rect { x: 2, width: half, height: 10 }).offsets
    == [Point { x: 2 }, Point {}]
}
