import intoview { Area, Extent, Insets, Rect, visibility }
import ./fixtures { card, carousel, page, placed, row }

test "a target is whole, cut or hidden by the frame" {
  expect visibility([page(200)], row(200, 100)) == :whole
  expect visibility([page(200)], row(290, 30)) == :partial(row(290, 10))
  expect visibility([page(200)], row(0, 1000)) == :partial(row(200, 100))
  expect visibility([page(200)], row(500, 10)) == :hidden
}

test "a target that only touches the frame is hidden, unless it's a caret" {
  expect visibility([carousel()], card(100, 10)) == :hidden
  expect visibility([carousel()], card(100, 0)) == :whole
  expect visibility([carousel()], card(101, 0)) == :hidden
}

test "each covered edge hides its own side" {
  area = Area { ..page(), covered: Insets { top: 1, right: 2, bottom: 3, left: 4 } }
  expect visibility([area], row(0, 100)) == :partial(Rect { x: 4, y: 1, width: 94, height: 96 })
}

test "covers that meet or overlap hide even a caret" {
  area = Area { ..page(), covered: Insets { top: 50, bottom: each(50, 80, 500) } }
  expect visibility([area], row(50, 0)) == :hidden
}

test "a reversed axis starts at the right or the bottom" {
  right_to_left = Area { ..carousel(30), is_reversed_x: true }
  expect visibility([right_to_left], card(0, 500)) == :partial(card(370, 100))

  chat = Area { ..page(), is_reversed_y: true }
  expect visibility([chat], row(0, 1000)) == :partial(row(900, 100))
}

test "short content in a reversed area rests against the far edge" {
  chat = Area {
    ..page(),
    content: Extent { width: 100, height: 30 },
    covered: Insets { bottom: 10 },
    is_reversed_y: true,
  }

  expect visibility([chat], row(0, 30)) == :partial(row(0, 20))
}

test "a target has to show through every area" {
  inner = placed(carousel(200), 0, 395)
  piece = Rect { x: 280, width: 20, height: 5 }
  expect visibility([inner, page(300)], card(280, 50)) == :partial(piece)
  expect visibility([inner, page(0)], card(280, 50)) == :hidden
}

test "an overscrolled area is measured where it is" {
  expect visibility([page(-30)], row(0, 100)) == :partial(row(0, 70))
}

test "with no areas, nothing hides the target" { expect visibility([], row(-5, 10)) == :whole }
