// A held area stays where it is, and the other areas do what they can.
import intoview {
  Alignment, Area, Coordinate, Extent, Insets, Outcome, Point, Rect, scroll_into_view, visibility,
  with_offsets,
}
import ./fixtures { held, list, outcome_y, page, phone, placed, row, scrolled_y }

test "a held page stays, though the target is out of sight" {
  expect scroll_into_view([held(phone(100))], row(1000, 40), vertical: each(Alignment.all))
    == outcome_y([100], :hidden)
  expect scrolled_y([phone(100)], row(1000, 40)) == [680]
}

test "a held page doesn't move to show the rest of a target, or to leave room" {
  (areas, vertical) = ([held(phone(100))], each(Alignment.all))
  expect scroll_into_view(areas, row(440, 40), vertical: vertical)
    == outcome_y([100], :partial(row(440, 20)))
  expect scroll_into_view(areas, row(420, 40), vertical: vertical, room: Insets { bottom: 16 })
    == outcome_y([100], :whole)
}

test "a held list stays between two snap points, in either direction" {
  snapping = Area { ..held(list(30)), snaps_y: List.filled_by(41, i => Coordinate(50 * i)) }
  reversed = Area { ..snapping, is_reversed_y: true }
  (vertical, unmoved) = (each(Alignment.all), outcome_y([30], :whole))
  expect scroll_into_view([snapping], row(100, 50), vertical: vertical) == unmoved
  expect scroll_into_view([reversed], row(1800, 50), vertical: vertical) == unmoved
}

test "a grid is held across, vertically or both ways" {
  grid = Area {
    frame: Rect { width: 300, height: 200 },
    content: Extent { width: 2000, height: 2000 },
    offset: Point { x: 40 },
  }

  cell = Rect { x: 100, y: 900, width: 50, height: 20 }
  expect scroll_into_view([Area { ..grid, is_held_x: true }], cell, :start, :start)
    == Outcome { offsets: [Point { x: 40, y: 900 }], visibility: :whole }
  expect scroll_into_view([held(grid)], cell, :start, :start)
    == Outcome { offsets: [Point { x: 100 }], visibility: :hidden }
  expect scroll_into_view([Area { ..held(grid), is_held_x: true }], cell, :start, :start)
    == Outcome { offsets: [Point { x: 40 }], visibility: :hidden }
}

test "a dialog centers a field without shifting the held page behind it" {
  (dialog, field) = (placed(list(), 0, 700), row(1000, 40))
  expect scroll_into_view([dialog, held(phone(600))], field, vertical: :center)
    == outcome_y([920, 600], :whole)
  expect scrolled_y([dialog, phone(600)], field, :center) == [920, 592]
}

test "the page scrolls to what a held list shows, and stays if that's nothing" {
  areas = [placed(held(list(300)), 0, 900), phone()]
  expect scroll_into_view(areas, row(480, 40)) == outcome_y([300, 740], :partial(row(480, 20)))
  expect scroll_into_view(areas, row(480, 40), room: Insets { bottom: 16 })
    == outcome_y([300, 756], :partial(row(480, 20)))
  expect scroll_into_view(areas, row(1000, 40)) == outcome_y([300, 0], :hidden)
}

test "the page snaps to what a held list shows clear of its cover" {
  inner = placed(Area { ..held(list(300)), covered: Insets { bottom: 10 } }, 0, 900)
  expect scroll_into_view([inner, Area { ..phone(), snaps_y: [725, 735, 800] }], row(480, 40))
    == outcome_y([300, 735], :partial(row(480, 10)))
}

test "a held area that's overscrolled is pulled into range, and held there" {
  expect scrolled_y([held(page(-30))], row(500, 20), each(Alignment.all)) == [0]

  // At 930 the list would show none of this target, and the page would have stayed.
  expect scroll_into_view([placed(held(page(930)), 0, 500), page()], row(900, 20))
    == outcome_y([900, 420], :whole)
}

test "a dialog lifts a field above the keyboard of a held page" {
  // Only the dialog's top 110 is clear of the keyboard.
  (areas, field) = ([placed(list(), 0, 700), held(phone(450))], row(1000, 40))
  expect scroll_into_view(areas, field) == outcome_y([930, 450], :whole)
  expect scrolled_y(areas, field, :center) == [965, 450]
  expect scroll_into_view(areas, field, room: Insets { bottom: 16 })
    == outcome_y([946, 450], :whole)
}

test "a snap point is passed over if it leaves the target where a held page doesn't show it" {
  dialog = placed(Area { ..list(), snaps_y: [850, 950] }, 0, 700)
  expect scrolled_y([dialog, held(phone(450))], row(1000, 40)) == [950, 450]
  expect scrolled_y([dialog, phone(450)], row(1000, 40)) == [850, 530]
}

test "the areas inside and outside a held one both scroll to what it shows" {
  // The list shows the panel's top 50.
  areas = [placed(page(), 0, 450), placed(held(list(300)), 0, 900), phone()]
  expect scroll_into_view(areas, row(500, 20)) == outcome_y([470, 300, 740], :whole)
}

test "an area that a held page keeps out of sight stays" {
  expect scroll_into_view([placed(list(7), 0, 700), held(phone())], row(1000, 40))
    == outcome_y([7, 0], :hidden)
}

test "a caret on the edge of a held list is brought into view from inside that edge" {
  areas = [placed(held(list(300)), 0, 900), phone()]
  expect scroll_into_view(areas, row(300, 0)) == outcome_y([300, 541], :whole)
}

test "a hold is still there once new offsets have been applied" {
  areas = with_offsets([Area { ..held(page()), is_held_x: true }], [Point { y: 300 }])
  expect areas[0].is_held_x and areas[0].is_held_y
  expect scrolled_y(areas, row(700, 20)) == [300]
}

test "what's visible now pays no heed to holds" {
  area = Area { ..page(930), is_held_y: each(false, true) }
  expect visibility([area], row(920, 20)) == :partial(row(930, 10))
}
