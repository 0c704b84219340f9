// Which snap points an area heeds when its part of the target is longer than its opening.
import intoview { Alignment, Area, Coordinate, Insets, Outcome, Point, Rect, scroll_into_view }
import ./fixtures {
  card, column, outcome_y, page, panel, placed, row, scrolled_x, scrolled_y, strip,
}

fn under_toolbar(snaps: List<Coordinate>) -> Area {
  Area { ..column(640, 9000, snaps), covered: Insets { top: 56 } }
}

test "start and end show that edge of a long article, and nearest still snaps" {
  (area, article) = (column(640, 9000, [0, 3000]), row(1000, 4000))
  expect scroll_into_view([area], article, vertical: :start)
    == outcome_y([1000], :partial(row(1000, 640)))
  expect scrolled_y([area], article, :end) == [4360]
  expect scrolled_y([area], article, :nearest) == [3000]
}

test "a target that's too large snaps only where it fills the opening" {
  expect scrolled_x([strip(100, 500, [90, 150])], card(100, 300), :nearest) == [150]
  expect scrolled_x([strip(100, 500, [90, 310])], card(100, 300), each(Alignment.start, :nearest))
    == [100]
}

test "a target that's too large passes over a snap point that would hide its start" {
  expect scrolled_x([strip(100, 500, [90, 150])], card(100, 300), :start) == [100]
  expect scrolled_y([Area { ..page(), snaps_y: [0, 700] }], row(100, 800), :start) == [100]
}

test "a snap point doesn't leave the heading under a toolbar" {
  expect scroll_into_view([under_toolbar([0, 1000, 3000])], row(1000, 2000), vertical: :start)
    == outcome_y([944], :partial(row(1000, 584)))
}

test "a start that can never be shown is brought as close as the range allows" {
  expect scroll_into_view([under_toolbar([500])], row(20, 2000), vertical: :start)
    == outcome_y([0], :partial(row(56, 584)))
}

test "a right-to-left pager shows the right of a wide target for start, and the left for end" {
  pager = Area {
    ..strip(100, 1000, List.filled_by(10, i => Coordinate(100 * i))),
    is_reversed_x: true,
  }

  expect scroll_into_view([pager], card(550, 300), :start)
    == Outcome { offsets: [Point { x: 150 }], visibility: :partial(card(750, 100)) }
  expect scrolled_x([pager], card(550, 300), :end) == [350]
}

test "a panel and its page both pass over their snap points" {
  areas = [placed(column(300, 2000, [0, 600]), 0, 500), column(200, 3000, [0, 580])]
  expect scroll_into_view(areas, row(400, 900), vertical: :start)
    == outcome_y([400, 500], :partial(row(400, 200)))
}

test "a target that fits still snaps" {
  expect scroll_into_view([column(640, 9000, [0, 900, 3000])], row(1000, 200), vertical: :start)
    == outcome_y([900], :whole)
}

test "an area that its part fits in still snaps, whether or not the others' parts fit" {
  small_panel = placed(column(300, 2000, [600]), 0, 500)
  expect scrolled_y([small_panel, column(640, 3000, [450])], row(400, 900), :start) == [400, 450]

  inner = placed(column(300, 2000, [380]), 0, 500)
  expect scrolled_y([inner, column(200, 3000, [550])], row(400, 250), :start) == [380, 520]
}

test "a snap point that cuts the target is passed over, even if an outer area cuts it more" {
  inner = Area { ..page(), snaps_y: [520] }
  expect scroll_into_view([inner, panel()], row(500, 80), vertical: :start)
    == outcome_y([500, 0], :partial(row(500, 50)))
}

test "a target is long if it's longer than the opening, even if it fits the frame" {
  expect scrolled_y([under_toolbar([945])], row(1000, 585), :start) == [944]

  // The screen can't scroll, so it only ever shows the top 60 of the page.
  areas = [Area { ..page(), snaps_y: [510] }, column(60, 60)]
  expect scrolled_y(areas, row(500, 80), :start) == [500, 0]
}

fn centered(snaps: List<Coordinate>, target: Rect) -> Int {
  scrolled_y([column(100, 1000, snaps)], target, :center)[0]
}

test "center only takes a snap point that leaves the middle in the opening, or on its edge" {
  target = row(100, 800)
  expect centered([0, 700], target) == 450
  expect centered([0, 420, 700], target) == 420
  expect centered([0, 400, 700], target) == 400
  expect centered([0, 399, 700], target) == 450
  expect centered([500], target) == 500
  expect centered([501], target) == 450
  expect centered([500, 400], target) == 400
}

test "a middle that falls between two units isn't rounded into the opening" {
  // The middle is at 500.5.
  target = row(100, 801)
  expect centered([400, 501], target) == 450
  expect centered([401], target) == 401
  expect centered([500], target) == 500

  // The center is still rounded down before snap points are measured from it.
  expect centered([440, 460], target) == 440
}

test "center passes over a snap point that shows the middle but doesn't fill the opening" {
  expect centered([99, 121], row(100, 120)) == 110
}

test "center finds the middle in what the covers leave of a reversed area" {
  // At offset 0 the opening shows 910 to 970, so offsets from 410 to 470 show 500.
  chat = Area { ..page(), covered: Insets { top: 10, bottom: 30 }, is_reversed_y: true }
  expect scrolled_y([Area { ..chat, snaps_y: [409, 470] }], row(100, 800), :center) == [470]
  expect scrolled_y([Area { ..chat, snaps_y: [409, 471] }], row(100, 800), :center) == [440]
}

test "a middle that can never be shown is brought as close as the range allows" {
  expect centered([50], row(-700, 1000)) == 0
  expect centered([850], row(700, 1000)) == 900
}

test "an outer area centers its own part, which a snap point may have moved off the middle" {
  areas = [Area { ..page(), snaps_y: [400] }, column(50, 100)]
  expect scroll_into_view(areas, row(100, 800), vertical: :center)
    == outcome_y([400, 25], :partial(row(425, 50)))
}
