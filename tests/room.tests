// Where an area lands when it leaves room around the target.
import intoview { Alignment, Area, Coordinate, Insets, Outcome, Point, scroll_into_view }
import ./fixtures { page, row, scrolled_y }

const largest = 1 << 53

fn roomy(top: Int, bottom: Int, snaps: List<Coordinate> = []) -> Area {
  Area { ..page(), room: Insets { top, bottom }, snaps_y: snaps }
}

test "an area leaves its own room at the edge that it scrolls the target to" {
  (area, target) = (roomy(10, 25), row(500, 20))
  expect scrolled_y([area], target, :start) == [490]
  expect scrolled_y([area], target, :center) == [460]
  expect scrolled_y([area], target, :end) == [445]
  expect scrolled_y([area], target, :nearest) == [445]
}

test "a target that lies in the room is visible, so nearest leaves it there" {
  expect scroll_into_view([roomy(largest, largest)], row(80, 20))
    == Outcome { offsets: [Point {}], visibility: :whole }
}

test "one spare unit goes to the side where the area starts, if that side wants it" {
  (target, alignment) = (row(500, 99), each(Alignment.all))
  expect scrolled_y([roomy(1, 1)], target, alignment) == [499]
  expect scrolled_y([roomy(0, 1)], target, alignment) == [500]
  expect scrolled_y([Area { ..roomy(1, 1), is_reversed_y: true }], target, alignment) == [400]
}

test "snap points that fall short alike are measured from the alignment without room" {
  // Only 460 leaves all the room. Start asks for 500, center for 460 and end for 420.
  (area, target) = (roomy(40, 40, [450, 470]), row(500, 20))
  expect scrolled_y([area], target, :start) == [470]
  expect scrolled_y([area], target, each(:nearest, :center, :end)) == [450]
  expect scrolled_y([Area { ..area, offset: Point { y: 900 } }], target, :nearest) == [470]
}

test "a snap point that hides some of the target is passed over, however close to the room it is" {
  expect scrolled_y([roomy(0, 80, [420, 501])], row(500, 20), each(Alignment.all)) == [420]
}

test "room doesn't scroll past the end of the range" {
  expect scrolled_y([roomy(0, 30)], row(970, 20), each(Alignment.all)) == [900]
}
