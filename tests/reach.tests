// An inner area has to put the target where the outer ones can show it.
import intoview { Alignment, Area, Extent, Insets, scroll_into_view }
import ./fixtures {
  card, carousel, column, list, outcome_y, page, phone, placed, row, scrolled_x, scrolled_y,
}

// A screen that can't scroll, with a keyboard over its bottom 40.
const screen = Area { ..column(100, 100), covered: Insets { bottom: 40 } }

test "a panel lifts the target above the keyboard of a screen that can't scroll" {
  expect scrolled_y([page(), screen], row(500, 20), :nearest) == [460, 0]
  expect scrolled_y([page(), screen], row(500, 20), :center) == [480, 0]
}

test "if the screen can scroll that far, the panel moves no more than it has to" {
  taller = Area { ..screen, content: Extent { width: 100, height: 200 } }
  expect scrolled_y([page(), taller], row(500, 20)) == [420, 40]
}

test "the keyboard is allowed for through an area in between" {
  wrapper = Area { ..screen, covered: Insets {} }
  expect scrolled_y([page(), wrapper, screen], row(500, 20)) == [460, 0, 0]
}

test "a snap point is passed over if it leaves the target where the page can't show it" {
  // The right half of the carousel sticks out of the page.
  inner = placed(Area { ..carousel(), snaps_x: [170, 240] }, 50, 0)
  expect scrolled_x([inner, page()], card(250, 20), each(Alignment.all)) == [240, 0]
}

test "an area that can never be seen stays" {
  outcome = scroll_into_view([placed(page(7), 0, each(60, 70)), screen], row(500, 20))
  expect outcome == outcome_y([7, 0], :hidden)
}

test "the page stays for a text box that can't clear the keyboard, until the keyboard is gone" {
  box = placed(column(20, 20), 0, 2900)
  expect scroll_into_view([box, phone()], row(0, 20), vertical: each(Alignment.all))
    == outcome_y([0, 0], :hidden)
  expect scroll_into_view([box, Area { ..phone(), covered: Insets { top: 56 } }], row(0, 20))
    == outcome_y([0, 2280], :whole)
}

test "a panel that sticks out above the content around it only shows a target in the rest" {
  expect scroll_into_view([placed(list(), 0, -50), page()], row(500, 20), vertical: :start)
    == outcome_y([450, 0], :whole)
  expect scroll_into_view([placed(list(300), 0, -50), page(7)], row(10, 20))
    == outcome_y([0, 7], :hidden)
}
