// Where an area lands when its part of the target is longer than its opening.
import intoview { Area, Coordinate, Extent, Insets, Outcome, Point, Rect, scroll_into_view }
import ./fixtures {
  card, column, held, outcome_y, page, phone, placed, row, scrolled_x, scrolled_y, strip,
}

fn under_toolbar(snaps: List<Coordinate>) -> Area {
  Area { ..column(640, 9000, snaps), covered: Insets { top: 56 } }
}

test "start and end show that edge of a long article, and nearest still snaps" {
  (area, article) = (column(640, 9000, [0, 3000]), row(1000, 4000))
  expect scroll_into_view([area], article, vertical: :start)
    == outcome_y([1000], :partial(row(1000, 640)))
  expect scrolled_y([area], article, :end) == [4360]
  expect scrolled_y([area], article, :nearest) == [3000]
}

test "a snap point doesn't leave the heading under a toolbar" {
  expect scroll_into_view([under_toolbar([0, 1000, 3000])], row(1000, 2000), vertical: :start)
    == outcome_y([944], :partial(row(1000, 584)))
}

test "a start that can never be shown is brought as close as the range allows" {
  expect scroll_into_view([under_toolbar([500])], row(20, 2000), vertical: :start)
    == outcome_y([0], :partial(row(56, 584)))
}

test "a right-to-left pager shows the right of a wide target for start, and the left for end" {
  pager = Area {
    ..strip(100, 1000, List.filled_by(10, i => Coordinate(100 * i))),
    is_reversed_x: true,
  }

  expect scroll_into_view([pager], card(550, 300), :start)
    == Outcome { offsets: [Point { x: 150 }], visibility: :partial(card(750, 100)) }
  expect scrolled_x([pager], card(550, 300), :end) == [350]
}

test "a panel and its page both pass over their snap points" {
  areas = [placed(column(300, 2000, [0, 600]), 0, 500), column(200, 3000, [0, 580])]
  expect scroll_into_view(areas, row(400, 900), vertical: :start)
    == outcome_y([400, 500], :partial(row(400, 200)))
}

test "a target that fits still snaps" {
  expect scroll_into_view([column(640, 9000, [0, 900, 3000])], row(1000, 200), vertical: :start)
    == outcome_y([900], :whole)
}

test "an area with room for its part still snaps, whatever the other areas have room for" {
  small_panel = placed(column(300, 2000, [600]), 0, 500)
  expect scrolled_y([small_panel, column(640, 3000, [450])], row(400, 900), :start) == [400, 450]

  panel = placed(column(300, 2000, [380]), 0, 500)
  expect scrolled_y([panel, column(200, 3000, [550])], row(400, 250), :start) == [380, 520]
}

test "a target is long if it's longer than the opening, even if it fits the frame" {
  expect scrolled_y([under_toolbar([945])], row(1000, 585), :start) == [944]

  // The screen can't scroll, so it only ever shows the top 60 of the page.
  areas = [Area { ..page(), snaps_y: [510] }, column(60, 60)]
  expect scrolled_y(areas, row(500, 80), :start) == [500, 0]
}

fn centered(snaps: List<Coordinate>, target: Rect) -> Int {
  scrolled_y([column(100, 1000, snaps)], target, :center)[0]
}

test "center only takes a snap point that leaves the middle in the opening, or on its edge" {
  target = row(100, 800)
  expect centered([0, 700], target) == 450
  expect centered([0, 420, 700], target) == 420
  expect centered([0, 400, 700], target) == 400
  expect centered([0, 399, 700], target) == 450
  expect centered([500], target) == 500
  expect centered([501], target) == 450
  expect centered([500, 400], target) == 400
}

test "a middle that falls between two units isn't rounded into the opening" {
  // The middle is at 500.5.
  target = row(100, 801)
  expect centered([400, 501], target) == 450
  expect centered([401], target) == 401
  expect centered([500], target) == 500

  // The center is still rounded down before snap points are measured from it.
  expect centered([440, 460], target) == 440
}

test "center passes over a snap point that shows the middle but doesn't fill the opening" {
  expect centered([99, 121], row(100, 120)) == 110
}

test "center finds the middle in what the covers leave of a reversed area" {
  // At offset 0 the opening shows 910 to 970, so offsets from 410 to 470 show 500.
  chat = Area { ..page(), covered: Insets { top: 10, bottom: 30 }, is_reversed_y: true }
  expect scrolled_y([Area { ..chat, snaps_y: [409, 470] }], row(100, 800), :center) == [470]
  expect scrolled_y([Area { ..chat, snaps_y: [409, 471] }], row(100, 800), :center) == [440]
}

test "a middle that can never be shown is brought as close as the range allows" {
  expect centered([50], row(-700, 1000)) == 0
  expect centered([850], row(700, 1000)) == 900
}

test "an outer area centers its own part, which a snap point may have moved off the middle" {
  areas = [Area { ..page(), snaps_y: [400] }, column(50, 100)]
  expect scroll_into_view(areas, row(100, 800), vertical: :center)
    == outcome_y([400, 25], :partial(row(425, 50)))
}

fn chat_list() -> Area {
  placed(Area { ..column(600, 3000), is_reversed_y: true }, 0, 700)
}

test "in a chat list that starts at the bottom, start shows a message's foot, and end its head" {
  (areas, message) = ([chat_list(), phone()], row(1000, 1000))
  expect scroll_into_view(areas, message, vertical: :start)
    == outcome_y([1000, 940], :partial(row(1696, 304)))
  expect scroll_into_view(areas, message, vertical: :end)
    == outcome_y([1400, 644], :partial(row(1000, 304)))
  expect scrolled_y(areas, message, :center) == [1200, 792]
  expect scrolled_y(areas, message, :nearest) == [1000, 644]
}

test "the innermost area picks the edge even if it's held, or can't scroll" {
  still = held(Area { ..chat_list(), offset: Point { y: 1000 } })
  expect scrolled_y([still, phone()], row(1000, 1000), :start) == [1000, 940]
  expect scroll_into_view([still, phone()], row(1000, 1000), vertical: :end)
    == outcome_y([1000, 644], :partial(row(1400, 304)))

  fixed = Area { ..chat_list(), content: Extent { width: 100, height: 600 } }
  expect scroll_into_view([fixed, phone()], row(0, 600), vertical: :start)
    == outcome_y([0, 940], :partial(row(296, 304)))
}

test "the page goes by the list's direction only if the message is longer than its opening" {
  areas = [chat_list(), phone()]
  expect scroll_into_view(areas, row(1000, 400), vertical: :start)
    == outcome_y([1600, 940], :partial(row(1096, 304)))
  expect scroll_into_view(areas, row(1000, 400), vertical: :end)
    == outcome_y([1400, 644], :partial(row(1000, 304)))

  expect scroll_into_view(areas, row(1000, 100), vertical: :start)
    == outcome_y([1900, 1144], :whole)
  expect scroll_into_view(areas, row(1000, 100), vertical: :end) == outcome_y([1400, 440], :whole)
}

test "a right-to-left area goes by the direction of the carousel inside it" {
  inner = placed(strip(300, 2000), 500, 0)
  outer = Area { ..strip(200, 1000), is_reversed_x: true }
  expect scroll_into_view([inner, outer], card(400, 900), :start) == Outcome {
    offsets: [Point { x: 400 }, Point { x: 300 }],
    visibility: :partial(card(400, 200)),
  }

  expect scroll_into_view([inner, outer], card(400, 900), :end) == Outcome {
    offsets: [Point { x: 1000 }, Point { x: 200 }],
    visibility: :partial(card(1100, 200)),
  }
}

test "the innermost area picks the edge through an area in between" {
  list = placed(Area { ..column(400, 2000), is_reversed_y: true }, 0, 100)
  areas = [list, placed(column(300, 1000, [0, 150]), 0, 500), column(200, 1000)]
  expect scroll_into_view(areas, row(600, 900), vertical: :start)
    == outcome_y([500, 200, 600], :partial(row(1300, 200)))
  expect scroll_into_view(areas, row(600, 900), vertical: :end)
    == outcome_y([1000, 100, 500], :partial(row(600, 200)))
}

fn panel_in_page(offset: Int, page_offset: Int, snaps: List<Coordinate> = []) -> List<Area> {
  [placed(column(600, 9000, snaps, offset), 0, 700), phone(page_offset)]
}

test "nearest keeps the reader's place in an article that fills the screen" {
  (areas, article) = (panel_in_page(999, 645, [0, 3000]), row(1000, 4000))
  expect scroll_into_view(areas, article) == outcome_y([999, 645], :partial(row(1000, 304)))
  expect scrolled_y(areas, article, :start) == [1000, 644]
}

test "nearest leaves a panel alone if it shows enough to fill the page, whatever the room" {
  room = each(Insets {}, Insets { top: 16, right: 16, bottom: 16, left: 16 })
  expect scroll_into_view(panel_in_page(800, each(844, 700)), row(1000, 4000), room: room)
    == outcome_y([800, 844], :partial(row(1000, 304)))
}

test "nearest moves a panel that's one unit short of filling the page" {
  article = row(1000, 4000)
  expect scroll_into_view(panel_in_page(704, 940), article)
    == outcome_y([704, 940], :partial(row(1000, 304)))
  expect scrolled_y(panel_in_page(703, 941), article) == [1000, 940]
}

test "an overscrolled panel is pulled in, and stays there if it then shows enough" {
  expect scroll_into_view(panel_in_page(-30, 0), row(100, 4000))
    == outcome_y([0, 744], :partial(row(100, 304)))

  // This one only shows enough once it's been pulled in.
  expect scrolled_y(panel_in_page(-30, 0), row(296, 4000)) == [0, 940]
}

test "enough is the shortest opening of all the areas outside, and not just the next one's" {
  list = placed(column(400, 2000, offset: 350), 0, 100)
  panel = placed(column(300, 1000, offset: 200), 0, 500)
  expect scroll_into_view([list, panel, column(100, 1000)], row(600, 900))
    == outcome_y([350, 200, 650], :partial(row(600, 100)))
}

test "a held page's opening counts toward what's enough, and shortens the openings inside it" {
  list = placed(column(400, 2000, offset: 250), 0, 100)
  inner = placed(column(300, 1000), 0, 910)
  expect scroll_into_view([list, inner, held(phone(600))], row(600, 900))
    == outcome_y([250, 450, 600], :partial(row(600, 50)))
  expect scroll_into_view([list, inner, phone(600)], row(600, 900))
    == outcome_y([600, 100, 850], :partial(row(600, 300)))
}

test "each area rounds a center down by its own direction, and not by the innermost area's" {
  expect scroll_into_view([chat_list(), column(305, 3000)], row(1000, 1001), vertical: :center)
    == outcome_y([1199, 847], :partial(row(1348, 305)))
}

test "the innermost area picks the edge on each axis by its direction on that axis" {
  grid = Area {
    frame: Rect { x: 500, y: 500, width: 300, height: 300 },
    content: Extent { width: 2000, height: 2000 },
    is_reversed_x: true,
  }

  outer = Area {
    frame: Rect { width: 200, height: 200 },
    content: Extent { width: 1000, height: 1000 },
  }

  target = Rect { x: 400, y: 400, width: 900, height: 900 }
  expect scroll_into_view([grid, outer], target, :start, :start) == Outcome {
    offsets: [Point { x: 700, y: 400 }, Point { x: 600, y: 500 }],
    visibility: :partial(Rect { x: 1100, y: 400, width: 200, height: 200 }),
  }

  expect scroll_into_view([grid, outer], target, :end, :end) == Outcome {
    offsets: [Point { x: 1300, y: 1000 }, Point { x: 500, y: 600 }],
    visibility: :partial(Rect { x: 400, y: 1100, width: 200, height: 200 }),
  }
}
