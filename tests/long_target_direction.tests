// Which edge of a long target shows, when the areas don't all run the same way.
import intoview { Area, Extent, Outcome, Point, Rect, scroll_into_view }
import ./fixtures { card, column, held, outcome_y, phone, placed, row, scrolled_y, strip }

fn chat_list() -> Area {
  placed(Area { ..column(600, 3000), is_reversed_y: true }, 0, 700)
}

test "in a chat list that starts at the bottom, start shows a message's foot, and end its head" {
  (areas, message) = ([chat_list(), phone()], row(1000, 1000))
  expect scroll_into_view(areas, message, vertical: :start)
    == outcome_y([1000, 940], :partial(row(1696, 304)))
  expect scroll_into_view(areas, message, vertical: :end)
    == outcome_y([1400, 644], :partial(row(1000, 304)))
  expect scrolled_y(areas, message, :center) == [1200, 792]
  expect scrolled_y(areas, message, :nearest) == [1000, 644]
}

test "the innermost area picks the edge even if it's held, or can't scroll" {
  still = held(Area { ..chat_list(), offset: Point { y: 1000 } })
  expect scrolled_y([still, phone()], row(1000, 1000), :start) == [1000, 940]
  expect scroll_into_view([still, phone()], row(1000, 1000), vertical: :end)
    == outcome_y([1000, 644], :partial(row(1400, 304)))

  fixed = Area { ..chat_list(), content: Extent { width: 100, height: 600 } }
  expect scroll_into_view([fixed, phone()], row(0, 600), vertical: :start)
    == outcome_y([0, 940], :partial(row(296, 304)))
}

test "the page goes by the list's direction only if the message is longer than its opening" {
  areas = [chat_list(), phone()]
  expect scroll_into_view(areas, row(1000, 400), vertical: :start)
    == outcome_y([1600, 940], :partial(row(1096, 304)))
  expect scroll_into_view(areas, row(1000, 400), vertical: :end)
    == outcome_y([1400, 644], :partial(row(1000, 304)))

  expect scroll_into_view(areas, row(1000, 100), vertical: :start)
    == outcome_y([1900, 1144], :whole)
  expect scroll_into_view(areas, row(1000, 100), vertical: :end) == outcome_y([1400, 440], :whole)
}

test "a right-to-left area goes by the direction of the carousel inside it" {
  inner = placed(strip(300, 2000), 500, 0)
  outer = Area { ..strip(200, 1000), is_reversed_x: true }
  expect scroll_into_view([inner, outer], card(400, 900), :start) == Outcome {
    offsets: [Point { x: 400 }, Point { x: 300 }],
    visibility: :partial(card(400, 200)),
  }

  expect scroll_into_view([inner, outer], card(400, 900), :end) == Outcome {
    offsets: [Point { x: 1000 }, Point { x: 200 }],
    visibility: :partial(card(1100, 200)),
  }
}

test "the innermost area picks the edge through an area in between" {
  list = placed(Area { ..column(400, 2000), is_reversed_y: true }, 0, 100)
  areas = [list, placed(column(300, 1000, [0, 150]), 0, 500), column(200, 1000)]
  expect scroll_into_view(areas, row(600, 900), vertical: :start)
    == outcome_y([500, 200, 600], :partial(row(1300, 200)))
  expect scroll_into_view(areas, row(600, 900), vertical: :end)
    == outcome_y([1000, 100, 500], :partial(row(600, 200)))
}

test "the innermost area picks the edge on each axis by its direction on that axis" {
  grid = Area {
    frame: Rect { x: 500, y: 500, width: 300, height: 300 },
    content: Extent { width: 2000, height: 2000 },
    is_reversed_x: true,
  }

  outer = Area {
    frame: Rect { width: 200, height: 200 },
    content: Extent { width: 1000, height: 1000 },
  }

  target = Rect { x: 400, y: 400, width: 900, height: 900 }
  expect scroll_into_view([grid, outer], target, :start, :start) == Outcome {
    offsets: [Point { x: 700, y: 400 }, Point { x: 600, y: 500 }],
    visibility: :partial(Rect { x: 1100, y: 400, width: 200, height: 200 }),
  }

  expect scroll_into_view([grid, outer], target, :end, :end) == Outcome {
    offsets: [Point { x: 1300, y: 1000 }, Point { x: 500, y: 600 }],
    visibility: :partial(Rect { x: 400, y: 1100, width: 200, height: 200 }),
  }
}

test "each area rounds a center down by its own direction, and not by the innermost area's" {
  expect scroll_into_view([chat_list(), column(305, 3000)], row(1000, 1001), vertical: :center)
    == outcome_y([1199, 847], :partial(row(1348, 305)))
}
