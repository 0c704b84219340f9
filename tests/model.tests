// Compares the package with a search of every offset, in small random layouts.
import intoview { Area, scroll_into_view, visibility, with_offsets }
import ./layouts { Answer, long_target_layouts, random_layouts }
import ./search {
  Goal, expected_offset, expected_offsets, expected_visibility, most_units, seen_units,
}

test "a chain shows as much as any offsets would, says so, and then stays" (seed: u32) {
  for layout in random_layouts(seed, max_depth: 3) {
    for Answer { lines, goal, offsets } in layout.answers() {
      for i, line in lines {
        expect 0 <= offsets[i] <= line.last_offset()
        if line.is_held { expect offsets[i] == line.current() }
      }

      expect seen_units(lines, offsets, goal).size == most_units(lines, [], goal)

      before = lines.map(line => line.current())
      if goal.alignment == :nearest and seen_units(lines, before, goal).size == max(goal.size, 1) {
        expect offsets == before
      }
    }

    (areas, target, outcome) = (layout.areas(), layout.target(), layout.outcome())
    seen = layout.answers().map(answer => seen_units(answer.lines, answer.offsets, answer.goal))
    expect outcome.visibility == expected_visibility(seen[0], seen[1], target)

    columns = seen_units(layout.xs, layout.xs.map(line => line.offset), layout.x)
    rows = seen_units(layout.ys, layout.ys.map(line => line.offset), layout.y)
    expect visibility(areas, target) == expected_visibility(columns, rows, target)

    scrolled = with_offsets(areas, outcome.offsets)
    expect scroll_into_view(scrolled, target, layout.x.alignment, layout.y.alignment, layout.room())
      == outcome
  }
}

test "one area picks the offset that a search picks" (seed: u32) {
  for layout in random_layouts(seed, max_depth: 1) {
    for Answer { lines, goal, offsets } in layout.without_holds().answers() {
      if expected_offset(lines[0], goal) is some(offset) { expect offsets == [offset] }
    }
  }
}

test "each area of a chain picks the offset that a search picks" (seed: u32) {
  for layout in random_layouts(seed, max_depth: 4) {
    for Answer { lines, goal, offsets } in layout.answers() {
      expect offsets == expected_offsets(lines, goal)
    }
  }
}

test "start and end show the same piece of a target without any snap points" (seed: u32) {
  for layout in random_layouts(seed, max_depth: 4) {
    (areas, target, room) = (layout.areas(), layout.target(), layout.room())
    unsnapped = areas.map(area => Area { ..area, snaps_x: [], snaps_y: [] })
    expect scroll_into_view(areas, target, :start, :end, room).visibility
      == scroll_into_view(unsnapped, target, :start, :end, room).visibility
  }
}

test "start and end show that edge of a target whenever any offsets would" (seed: u32) {
  for layout in long_target_layouts(seed, max_depth: 3, horizontal: :start, vertical: :end) {
    for Answer { lines, goal, offsets } in layout.answers() {
      is_high = (goal.alignment == :start) == lines[0].is_reversed
      size = min(goal.size, 1)
      edge = Goal { ..goal, at: if is_high { goal.at + goal.size - size } else { goal.at }, size }
      expect seen_units(lines, offsets, edge).size == most_units(lines, [], edge)
    }
  }
}

test "nearest moves nothing if some of a target shows, and no offsets would show more" (seed: u32) {
  for layout in long_target_layouts(seed, max_depth: 3, horizontal: :nearest, vertical: :nearest) {
    for Answer { lines, goal, offsets } in layout.answers() {
      before = lines.map(line => line.current())
      seen = seen_units(lines, before, goal).size
      if seen > 0 and seen == most_units(lines, [], goal) { expect offsets == before }
    }
  }
}
