// Where an area lands when it leaves room around the target.
import intoview {
  Alignment, Area, Coordinate, Extent, Insets, Outcome, Point, Rect, scroll_into_view,
}
import ./fixtures {
  card, carousel, column, largest, list, outcome_y, page, phone, placed, row, scrolled_y, strip,
}

fn roomy(top: Int, bottom: Int, snaps: List<Coordinate> = []) -> Area {
  Area { ..page(), room: Insets { top, bottom }, snaps_y: snaps }
}

fn all_around(size: Int) -> Insets { Insets { top: size, right: size, bottom: size, left: size } }

// Where one area lands. All of the target has to end up visible.
fn landing(area: Area, target: Rect, alignment: Alignment, room: Insets) -> Point {
  outcome = scroll_into_view([area], target, alignment, alignment, room)
  expect outcome.visibility == :whole
  outcome.offsets[0]
}

test "an area leaves its own room at the edge that it scrolls the target to" {
  (area, target) = (roomy(10, 25), row(500, 20))
  expect scrolled_y([area], target, :start) == [490]
  expect scrolled_y([area], target, :center) == [460]
  expect scrolled_y([area], target, :end) == [445]
  expect scrolled_y([area], target, :nearest) == [445]
}

test "a target that lies in the room is visible, so nearest leaves it there" {
  expect scroll_into_view([roomy(largest, largest)], row(80, 20)) == outcome_y([0], :whole)
}

test "one spare unit goes to the side where the area starts, if that side wants it" {
  (target, alignment) = (row(500, 99), each(Alignment.all))
  expect scrolled_y([roomy(1, 1)], target, alignment) == [499]
  expect scrolled_y([roomy(0, 1)], target, alignment) == [500]
  expect scrolled_y([Area { ..roomy(1, 1), is_reversed_y: true }], target, alignment) == [400]
}

test "snap points that fall short alike are measured from the alignment without room" {
  // Only 460 leaves all the room. Start asks for 500, center for 460 and end for 420.
  (area, target) = (roomy(40, 40, [450, 470]), row(500, 20))
  expect scrolled_y([area], target, :start) == [470]
  expect scrolled_y([area], target, each(:nearest, :center, :end)) == [450]
  expect scrolled_y([Area { ..area, offset: Point { y: 900 } }], target, :nearest) == [470]
}

test "a snap point that hides some of the target is passed over, however close to the room it is" {
  expect scrolled_y([roomy(0, 80, [420, 501])], row(500, 20), each(Alignment.all)) == [420]
}

test "room doesn't scroll past the end of the range" {
  expect scrolled_y([roomy(0, 30)], row(970, 20), each(Alignment.all)) == [900]
}

test "a field is kept clear of the toolbar and the keyboard" {
  (field, room) = (row(1000, 40), Insets { top: 24, bottom: 16 })
  expect landing(phone(), field, each(:nearest, :end), room).y == 696
  expect landing(phone(), field, :start, room).y == 920
  expect landing(phone(), field, :center, room).y == 812
}

test "nearest leaves room if it has to move, and doesn't move just for room" {
  (field, room) = (row(1000, 40), Insets { top: 24, bottom: 16 })
  expect landing(phone(2000), field, :nearest, room).y == 920
  expect landing(phone(679), field, :nearest, room).y == 696
  expect landing(phone(680), field, :nearest, room).y == 680
}

test "center leaves the middle only as far as the room requires" {
  expect landing(phone(), row(1000, 40), :center, Insets { bottom: 200 }).y == 880
}

test "two sides that ask for too much share what's spare" {
  (target, alignment) = (row(500, 59), each(Alignment.all))
  expect landing(page(), target, alignment, Insets { top: 50, bottom: 50 }).y == 479
  expect landing(page(), target, alignment, Insets { top: largest, bottom: largest }).y == 479
  expect landing(page(), target, alignment, Insets { top: 5, bottom: 50 }).y == 495

  reversed = Area { ..page(), is_reversed_y: true }
  expect landing(reversed, target, alignment, Insets { top: 50, bottom: 50 }).y == 420
}

test "room is ignored if nothing is spare, and adds nothing to the range" {
  expect scroll_into_view([page()], row(500, 300), vertical: :start, room: all_around(24))
    == outcome_y([500], :partial(row(500, 100)))
  expect landing(page(), row(10, 40), :start, all_around(24)).y == 0
}

test "a pager doesn't stop between two pages to leave room" {
  pager = strip(320, 1600, [0, 320, 640, 960, 1280, 1600])
  expect landing(pager, card(640, 100), each(Alignment.all), all_around(16)).x == 640
}

test "a list takes a farther snap point that leaves room" {
  snapping = Area { ..list(), snaps_y: List.filled_by(41, i => Coordinate(50 * i)) }
  expect landing(snapping, row(500, 50), :nearest, all_around(16)).y == 400
  expect landing(snapping, row(500, 50), :start, all_around(16)).y == 450
  expect landing(snapping, row(500, 50), :nearest, Insets {}).y == 350
  expect landing(snapping, row(500, 50), :start, Insets {}).y == 500
}

test "the snap point that falls short by the least wins, and the alignment settles a tie" {
  (target, room, alignment) = (row(500, 20), Insets { top: 30, bottom: 30 }, each(Alignment.all))
  expect landing(Area { ..page(), snaps_y: [425, 480, 500] }, target, alignment, room).y == 480
  expect landing(Area { ..page(), snaps_y: [440, 480] }, target, alignment, room).y
    == if alignment == :start { 480 } else { 440 }
}

test "the page lifts a text box clear of the keyboard, though the box has no room to give" {
  box = placed(strip(200, 1000), 20, 1000)
  expect scroll_into_view([box, phone()], card(600, 2), room: all_around(16))
    == Outcome { offsets: [Point { x: 418 }, Point { y: 676 }], visibility: :whole }
}

test "each side of the screen takes the larger of the area's room and the request's" {
  right_to_left = Area {
    ..strip(300, 2000),
    is_reversed_x: true,
    room: Insets { left: 10, right: 40 },
  }

  target = card(1000, 100)
  expect landing(right_to_left, target, :start, all_around(20)).x == 860
  expect landing(right_to_left, target, :end, all_around(20)).x == 720
  expect landing(right_to_left, target, :center, all_around(20)).x == 800
  expect landing(right_to_left, target, :end, Insets {}).x == 710
}

test "a panel leaves room above the keyboard of a page that can't scroll" {
  panel = Area {
    frame: Rect { y: 100, width: 360, height: 500 },
    content: Extent { width: 360, height: 2000 },
  }

  screen = Area {
    ..phone(),
    content: Extent { width: 360, height: 640 },
    covered: Insets { bottom: 280 },
  }

  expect scroll_into_view([panel, screen], row(1000, 40), room: Insets { bottom: 16 })
    == outcome_y([796, 0], :whole)
}

test "an area's own room shares what's spare with the request's room on the other side" {
  (target, room) = (row(500, 59), Insets { bottom: 30 })
  expect landing(page(), target, :end, room).y == 489
  expect landing(roomy(50, 0), target, :end, room).y == 479
}

test "an area's own room isn't passed on to the areas around it" {
  areas = [placed(Area { ..carousel(), room: all_around(16) }, 0, 500), page()]
  expect scroll_into_view(areas, card(200, 20)).offsets == [Point { x: 136 }, Point { y: 420 }]
}

test "nearest doesn't move a panel for room that the page can't give, but end does" {
  inner = placed(column(600, 3000, offset: 720), 0, 2400)
  (areas, field, room) = ([inner, phone()], row(1000, 40), Insets { bottom: 16 })
  expect scroll_into_view(areas, field, room: room) == outcome_y([720, 2360], :whole)
  expect scroll_into_view(areas, field, vertical: :end, room: room)
    == outcome_y([736, 2360], :whole)
}
