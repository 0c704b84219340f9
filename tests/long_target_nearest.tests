// When nearest keeps the reader's place in a long target, and when it moves to show more.
import intoview { Area, Coordinate, Insets, scroll_into_view, visibility }
import ./fixtures { column, held, outcome_y, page, panel, phone, placed, row, scrolled_y }

fn panel_in_page(offset: Int, page_offset: Int, snaps: List<Coordinate> = []) -> List<Area> {
  [placed(column(600, 9000, snaps, offset), 0, 700), phone(page_offset)]
}

test "nearest fills the opening with a target that's too large for it" {
  expect scrolled_y([page(0)], row(300, 400)) == [300]
  expect scrolled_y([page(900)], row(300, 400)) == [600]
  expect scrolled_y([page(450)], row(300, 400)) == [450]
}

test "nearest keeps the reader's place in an article that fills the screen" {
  (areas, article) = (panel_in_page(999, 645, [0, 3000]), row(1000, 4000))
  expect scroll_into_view(areas, article) == outcome_y([999, 645], :partial(row(1000, 304)))
  expect scrolled_y(areas, article, :start) == [1000, 644]
}

test "nearest leaves a panel alone if it shows enough to fill the page, whatever the room" {
  room = each(Insets {}, Insets { top: 16, right: 16, bottom: 16, left: 16 })
  expect scroll_into_view(panel_in_page(800, each(844, 700)), row(1000, 4000), room: room)
    == outcome_y([800, 844], :partial(row(1000, 304)))
}

test "nearest moves a panel that's one unit short of filling the page" {
  article = row(1000, 4000)
  expect scroll_into_view(panel_in_page(704, 940), article)
    == outcome_y([704, 940], :partial(row(1000, 304)))
  expect scrolled_y(panel_in_page(703, 941), article) == [1000, 940]
}

test "nearest leaves an inner area alone if an outer one can't show more of the target" {
  inner = Area { ..page(520), snaps_y: [520] }
  expect visibility([inner, panel()], row(500, 80)) == :partial(row(520, 50))
  expect scroll_into_view([inner, panel()], row(500, 80))
    == outcome_y([520, 0], :partial(row(520, 50)))
}

test "if nearest has to move an inner area, it shows more there than an outer one can show" {
  inner = Area { ..page(531), snaps_y: [520] }
  expect visibility([inner, panel()], row(500, 80)) == :partial(row(531, 49))
  expect scroll_into_view([inner, panel()], row(500, 80))
    == outcome_y([500, 0], :partial(row(500, 50)))
}

test "an overscrolled panel is pulled in, and stays there if it then shows enough" {
  expect scroll_into_view(panel_in_page(-30, 0), row(100, 4000))
    == outcome_y([0, 744], :partial(row(100, 304)))

  // This one only shows enough once it's been pulled in.
  expect scrolled_y(panel_in_page(-30, 0), row(296, 4000)) == [0, 940]
}

test "enough is the shortest opening of all the areas outside, and not just the next one's" {
  list = placed(column(400, 2000, offset: 350), 0, 100)
  middle = placed(column(300, 1000, offset: 200), 0, 500)
  expect scroll_into_view([list, middle, column(100, 1000)], row(600, 900))
    == outcome_y([350, 200, 650], :partial(row(600, 100)))
}

test "a held page's opening counts toward what's enough, and shortens the openings inside it" {
  list = placed(column(400, 2000, offset: 250), 0, 100)
  inner = placed(column(300, 1000), 0, 910)
  expect scroll_into_view([list, inner, held(phone(600))], row(600, 900))
    == outcome_y([250, 450, 600], :partial(row(600, 50)))
  expect scroll_into_view([list, inner, phone(600)], row(600, 900))
    == outcome_y([600, 100, 850], :partial(row(600, 300)))
}
