import intoview { Alignment, Area, Extent, Insets, Outcome, Point, Rect, scroll_into_view }
import ./fixtures {
  card, carousel, outcome_y, page, panel, phone, placed, row, scrolled_x, scrolled_y,
}

test "start, center and end line the target up with the opening" {
  expect scrolled_y([page()], row(500, 20), :start) == [500]
  expect scrolled_y([page()], row(500, 20), :center) == [460]
  expect scrolled_y([page()], row(500, 20), :end) == [420]
}

test "a center that falls between two offsets takes the lower one" {
  expect scrolled_y([page()], row(500, 21), :center) == [460]
}

test "nearest brings the target just inside the closer edge" {
  expect scrolled_y([page(0)], row(500, 20)) == [420]
  expect scrolled_y([page(900)], row(500, 20)) == [500]
  expect scrolled_y([page(450)], row(500, 20)) == [450]
}

test "nearest leaves its axis alone while the other one scrolls to a hidden target" {
  inner = placed(Area { ..carousel(213), snaps_x: [200] }, 0, 500)
  outcome = scroll_into_view([inner, page()], card(250, 20), vertical: :center)
  expect outcome.offsets == [Point { x: 213 }, Point { y: 460 }]
}

test "the target is aligned in what the covers leave" {
  area = Area { ..page(), covered: Insets { top: 10, bottom: 40 } }
  expect scrolled_y([area], row(500, 20), :start) == [490]
  expect scrolled_y([area], row(500, 20), :center) == [475]
  expect scrolled_y([area], row(500, 20), :end) == [460]
}

test "a reversed area's start is on the right, and its covers stay on their own sides" {
  area = Area { ..carousel(), covered: Insets { left: 5, right: 10 }, is_reversed_x: true }
  expect scrolled_x([area], card(200, 20), :start) == [270]
  expect scrolled_x([area], card(200, 20), :end) == [205]
  expect scrolled_x([area], card(200, 20), :nearest) == [205]
}

test "an offset stops at the ends of its range" {
  expect scrolled_y([page(500)], row(10, 20), :end) == [0]
  expect scrolled_y([page(500)], row(970, 20), :start) == [900]

  short = Area { ..page(), content: Extent { width: 100, height: 60 } }
  expect scrolled_y([short], row(40, 20), each(Alignment.all)) == [0]
}

test "an offset that was out of range is pulled in" {
  expect scrolled_y([page(-30)], row(10, 20)) == [0]
  expect scrolled_y([page(950)], row(960, 20)) == [900]
}

test "a hit in a carousel in a panel in a page" {
  expect scroll_into_view([placed(carousel(), 0, 200), panel(), page()], card(300, 40)) == Outcome {
    offsets: [Point { x: 240 }, Point { y: 170 }, Point { y: 550 }],
    visibility: :whole,
  }
}

test "only the part that an area shows is carried outward" {
  outcome = scroll_into_view([panel(), page()], row(100, 200), vertical: :center)
  expect outcome.offsets == [Point { y: 175 }, Point { y: 575 }]
  expect outcome.visibility == :partial(row(175, 50))
}

test "an area that can't show the target gets as near as it can, and those outside it stay" {
  outcome = scroll_into_view([placed(page(), 0, 600), page(7)], row(2000, 20))
  expect outcome == outcome_y([900, 7], :hidden)
}

test "an area that's all covered stays" {
  area = Area { ..page(7), covered: Insets { bottom: 100 } }
  expect scrolled_y([area], row(500, 20), each(Alignment.all)) == [7]
}

test "a caret at the very end of a field is shown" {
  outcome = scroll_into_view([carousel()], card(500, 0))
  expect outcome == Outcome { offsets: [Point { x: 400 }], visibility: :whole }
}

test "with no areas, there's nothing to scroll" {
  expect scroll_into_view([], row(5, 10)) == Outcome { offsets: [], visibility: :whole }
}

test "README.md's example" {
  cards = Area {
    frame: Rect { x: 20, y: 900, width: 320, height: 120 },
    content: Extent { width: 1600, height: 120 },
    snaps_x: [0, 320, 640, 960, 1280],
  }

  hit = Rect { x: 700, y: 40, width: 100, height: 30 }
  expect scroll_into_view([cards, phone()], hit, vertical: :center)
    == Outcome { offsets: [Point { x: 640 }, Point { y: 747 }], visibility: :whole }
}
