// A caret has no width, so it may be on the very edge of an area. Some of that area still has to
// show.
import intoview {
  Alignment, Area, Extent, Insets, Outcome, Point, Rect, scroll_into_view, visibility,
}
import ./fixtures { card, carousel, page, placed, row, scrolled_x }

// A field that fills the fourth page of a pager.
const field = placed(carousel(), 300, 0)

test "a caret is hidden while its field is just out of view" {
  expect visibility([field, carousel(200)], card(0, 0)) == :hidden
  expect visibility([field, carousel(400)], card(100, 0)) == :hidden
}

test "a pager doesn't stop a page short of a caret's field" {
  pager = Area { ..carousel(), snaps_x: [0, 100, 200, 300, 400] }
  expect scrolled_x([field, pager], card(0, 0), each(Alignment.all)) == [0, 300]

  on_last_page = Area { ..pager, offset: Point { x: 400 } }
  expect scrolled_x([field, on_last_page], card(500, 0), each(Alignment.all)) == [400, 300]
}

test "without snap points, nearest brings in one unit of a caret's field" {
  expect scroll_into_view([field, carousel()], card(0, 0))
    == Outcome { offsets: [Point {}, Point { x: 201 }], visibility: :whole }
}

test "a caret on an outer edge is visible, and moves nothing, if its field shows on one side" {
  expect scroll_into_view([field, carousel(each(230, 330))], card(30, 0)).visibility == :whole
  expect scrolled_x([field, carousel(230)], card(30, 0)) == [0, 230]
  expect scrolled_x([field, carousel(330)], card(30, 0)) == [0, 330]
}

test "a caret that's on the line between two pages counts as visible on both" {
  pager = Area { ..carousel(), snaps_x: [0, 100, 200, 300, 400] }
  expect scrolled_x([pager], card(300, 0)) == [200]
  expect scrolled_x([pager], card(300, 1)) == [300]
}

test "a field that can never be seen doesn't scroll to its caret" {
  expect scroll_into_view([placed(carousel(7), each(-100, 100), 0), page()], card(250, 0))
    == Outcome { offsets: [Point { x: 7 }, Point {}], visibility: :hidden }
}

test "the covers of two areas hide a caret where they meet" {
  under_toolbar = Area { ..page(), covered: Insets { top: 50 } }
  under_keyboard = Area { ..page(), covered: Insets { bottom: 50 } }
  expect visibility([under_toolbar, under_keyboard], row(50, 0)) == :hidden
}

test "a point in the corner of an area brings in one unit of that area on both axes" {
  inner = Area {
    frame: Rect { x: 300, y: 300, width: 100, height: 100 },
    content: Extent { width: 500, height: 500 },
  }

  outer = Area { ..page(), content: Extent { width: 1000, height: 1000 } }
  expect scroll_into_view([inner, outer], Rect { width: 0, height: 0 })
    == Outcome { offsets: [Point {}, Point { x: 201, y: 201 }], visibility: :whole }
}
