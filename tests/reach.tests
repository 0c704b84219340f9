// An inner area has to put the target where the outer ones can show it.
import intoview { Alignment, Area, Extent, Insets, Outcome, Point, Rect, scroll_into_view }
import ./fixtures { card, carousel, page, placed, row, scrolled_x, scrolled_y }

// A screen that can't scroll, with a keyboard over its bottom 40.
const screen = Area {
  frame: Rect { width: 100, height: 100 },
  content: Extent { width: 100, height: 100 },
  covered: Insets { bottom: 40 },
}

test "a panel lifts the target above the keyboard of a screen that can't scroll" {
  expect scrolled_y([page(), screen], row(500, 20), :nearest) == [460, 0]
  expect scrolled_y([page(), screen], row(500, 20), :center) == [480, 0]
}

test "if the screen can scroll that far, the panel moves no more than it has to" {
  taller = Area { ..screen, content: Extent { width: 100, height: 200 } }
  expect scrolled_y([page(), taller], row(500, 20)) == [420, 40]
}

test "the keyboard is allowed for through an area in between" {
  wrapper = Area { ..screen, covered: Insets {} }
  expect scrolled_y([page(), wrapper, screen], row(500, 20)) == [460, 0, 0]
}

test "a snap point is passed over if it leaves the target where the page can't show it" {
  // The right half of the carousel sticks out of the page.
  inner = placed(Area { ..carousel(), snaps_x: [170, 240] }, 50, 0)
  expect scrolled_x([inner, page()], card(250, 20), each(Alignment.all)) == [240, 0]
}

test "an area that can never be seen stays" {
  outcome = scroll_into_view([placed(page(7), 0, each(60, 70)), screen], row(500, 20))
  expect outcome == Outcome { offsets: [Point { y: 7 }, Point {}], visibility: :hidden }
}
