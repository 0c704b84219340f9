import intoview { Alignment, Area, Coordinate, Insets }
import ./fixtures { card, carousel, page, row, scrolled_x, scrolled_y }

fn snapping(snaps: List<Coordinate>, offset: Int = 0) -> Area {
  Area { ..carousel(offset), snaps_x: snaps }
}

// In a carousel, offsets from 170 to 250 show all of this.
const hit = card(250, 20)

test "the snap point that's closest to the alignment wins" {
  area = snapping([240, 0, 180, 400, 205])
  expect scrolled_x([area], hit, :start) == [240]
  expect scrolled_x([area], hit, :center) == [205]
  expect scrolled_x([area], hit, :end) == [180]
  expect scrolled_x([area], hit, :nearest) == [180]
}

test "a tie goes to the lower offset, in either order" {
  expect scrolled_x([snapping([200, 220])], hit, :center) == [200]
  expect scrolled_x([snapping([220, 200])], hit, :center) == [200]
}

test "a center is rounded down before the closest snap point is chosen" {
  // The exact center is at 210.5.
  expect scrolled_x([snapping([200, 220])], card(250, 21), :center) == [200]
}

test "nearest doesn't snap an overscrolled area that shows the target once it's pulled in" {
  expect scrolled_x([snapping([390], offset: 430)], card(450, 20)) == [400]
}

test "a snap point that would cut the target is passed over for a farther one" {
  expect scrolled_x([snapping([251, 170])], hit, :start) == [170]
  expect scrolled_x([snapping([169, 250])], hit, :end) == [250]
}

test "if every snap point would cut the target, the area rests between them" {
  expect scrolled_x([snapping([169, 251])], hit, :center) == [210]
}

test "a snap point that would put the target under a cover is passed over" {
  area = Area { ..page(), covered: Insets { bottom: 40 }, snaps_y: [420, 500] }
  expect scrolled_y([area], row(500, 20), :end) == [500]
}

test "nearest leaves a visible target alone, even between snap points" {
  expect scrolled_x([snapping([200], offset: 213)], hit) == [213]
}

test "a snap point past the range stands for its end" {
  expect scrolled_x([snapping([450])], card(450, 20), :end) == [400]
  expect scrolled_x([snapping([-50], offset: 300)], card(50, 20), :start) == [0]
}

test "an area leaves its snap point to get nearer to a target that it can't show" {
  area = Area { ..page(300), covered: Insets { bottom: 40 }, snaps_y: [0, 300, 600, 850] }
  expect scrolled_y([area], row(970, 20), each(Alignment.all)) == [900]
}

test "a reversed area's snap points are offsets from its start" {
  area = Area { ..snapping([0, 100, 200, 300, 400]), is_reversed_x: true }
  expect scrolled_x([area], card(120, 20), each(Alignment.all)) == [300]
}
