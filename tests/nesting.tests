// Where an outer area lands, when it has snap points or a direction of its own.
import intoview { Alignment, Area, Insets, scroll_into_view }
import ./fixtures {
  card, carousel, column, outcome_y, page, panel, phone, placed, row, scrolled_x, scrolled_y,
}

// In the panel, offsets from 170 to 200 show all of this.
const hit = row(200, 20)

test "an outer area lines up the target, and not the area that it's in" {
  inner = Area { ..panel(), snaps_y: [190] }
  expect scrolled_y([inner, page()], hit, :start) == [190, 610]
  expect scrolled_y([inner, page()], hit, :center) == [190, 570]
  expect scrolled_y([inner, page()], hit, :end) == [190, 530]
  expect scrolled_y([inner, page(900)], hit, :nearest) == [190, 610]
}

test "an outer area takes its closest snap point that shows the target" {
  outer = Area { ..page(), snaps_y: [601, 549, 595, 570, 555] }
  expect scrolled_y([panel(), outer], hit, :start) == [200, 595]
  expect scrolled_y([panel(), outer], hit, :center) == [185, 570]
  expect scrolled_y([panel(), outer], hit, each(Alignment.end, :nearest)) == [170, 555]
}

test "start and end follow each area's own direction, for a target that fits" {
  chat = Area { ..page(), covered: Insets { top: 10, bottom: 30 }, is_reversed_y: true }
  expect scrolled_y([panel(), chat], hit, :start) == [200, 350]
  expect scrolled_y([panel(), chat], hit, :end) == [170, 280]

  reversed = Area { ..panel(), is_reversed_y: true }
  expect scrolled_y([reversed, page()], hit, :start) == [180, 630]
  expect scrolled_y([reversed, chat], hit, :start) == [180, 320]
}

test "a reversed area with snap points, between two others" {
  inner = placed(carousel(), 200, 0)
  middle = placed(Area { ..carousel(), is_reversed_x: true, snaps_x: [170, 230, 290] }, 300, 0)
  outer = Area { ..carousel(), snaps_x: [260, 300, 340] }
  expect scrolled_x([inner, middle, outer], card(250, 20), :start) == [250, 230, 300]
  expect scrolled_x([inner, middle, outer], card(250, 20), :center) == [210, 170, 260]
  expect scrolled_x([inner, middle, outer], card(250, 20), :end) == [170, 170, 300]
}

test "an inner area doesn't give up its alignment so that an outer one can snap" {
  // The page's snap point would show the hit if the panel were at 170.
  expect scrolled_y([panel(), Area { ..page(), snaps_y: [620] }], hit, :start) == [200, 600]
}

test "nearest takes a pager off its page before it moves the list inside any farther" {
  // With the list at 460, the pager could stay at 100.
  pager = Area { ..page(100), covered: Insets { bottom: 40 }, snaps_y: [0, 100, 200] }
  expect scrolled_y([placed(page(), 0, 100), pager], row(500, 20)) == [420, 140]
}

test "the page finds a target where a reversed list's short content rests, at its bottom" {
  chat = placed(Area { ..column(600, 200), is_reversed_y: true }, 0, 700)
  (areas, message) = ([chat, phone()], row(0, 40))
  expect scroll_into_view(areas, message, vertical: :start) == outcome_y([0, 1044], :whole)
  expect scroll_into_view(areas, message, vertical: :center) == outcome_y([0, 912], :whole)
  expect scroll_into_view(areas, message, vertical: each(:end, :nearest))
    == outcome_y([0, 780], :whole)
}
