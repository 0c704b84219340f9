// A caller's mistake panics, so that it can't become a wrong answer.
import intoview { Area, Extent, Insets, Point, Rect, scroll_into_view, with_offsets }
import sim
import tasks
import ./fixtures { largest, page, row }

fn panics(call: concurrent fn()) -> Bool {
  sim.allow_panics(1)
  tasks.isolated(() => call()) catch _ { return true }
  false
}

test "with_offsets needs exactly one offset for each area" {
  count = each(0..=3)
  offsets = List.filled(count, Point {})
  expect panics(() => { _ = with_offsets([page(), page()], offsets) }) == (count != 2)
}

test "a size or a cover can't be negative" {
  size = each(-1, 0)
  expect panics(() => { _ = Rect { width: size, height: 0 } }) == (size < 0)
  expect panics(() => { _ = Extent { width: 0, height: size } }) == (size < 0)
  expect panics(() => { _ = Insets { top: size } }) == (size < 0)
}

test "room is from 0 to the largest number" {
  top = each(-1, 0, largest, largest + 1)
  is_refused = top < 0 or top > largest
  expect panics(() => { _ = Area { ..page(), room: Insets { top } } }) == is_refused
  expect panics(() => {
    _ = scroll_into_view([page()], row(0, 1), room: Insets { top })
  }) == is_refused
}

test "a rectangle's far edges can't pass the largest number" {
  size = each(0, 1)
  expect panics(() => { _ = Rect { x: largest, width: size, height: 0 } }) == (size > 0)
  expect panics(() => { _ = Rect { y: largest, width: 0, height: size } }) == (size > 0)
}
