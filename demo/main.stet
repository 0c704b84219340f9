// A search hit is in a right-to-left carousel, in a panel, in a page on a phone whose keyboard is
// up.
import intoview {
  Area, Extent, Insets, Rect, Visibility, scroll_into_view, visibility, with_offsets,
}

const carousel = Area {
  frame: Rect { x: 20, y: 900, width: 320, height: 120 },
  content: Extent { width: 1600, height: 120 },
  is_reversed_x: true,
  snaps_x: [0, 320, 640, 960, 1280],
}

const panel = Area {
  frame: Rect { y: 1500, width: 360, height: 400 },
  content: Extent { width: 360, height: 2000 },
}

const page = Area {
  frame: Rect { width: 360, height: 640 },
  content: Extent { width: 360, height: 3000 },
  covered: Insets { top: 56, bottom: 280 },  // A toolbar and the keyboard.
}

fn describe(seen: Visibility) -> Text {
  match seen {
    :hidden => "hidden"
    :partial(piece) => "cut to {piece.width} by {piece.height}"
    :whole => "fully visible"
  }
}

// Scrolls to a target, says what moved, and returns the areas as they then are.
fn show(title: Str, areas: [Area], target: Rect) -> List<Area> {
  Console.print("{title} is {describe(visibility(areas, target))}.")
  outcome = scroll_into_view(areas, target)
  for i, name in ["carousel", "panel", "page"] {
    (before, after) = (areas[i].offset, outcome.offsets[i])
    if before != after {
      Console.print("  The {name} scrolls to ({after.x}, {after.y}).")
    }
  }

  Console.print("  Now it's {describe(outcome.visibility)}.")
  with_offsets(areas, outcome.offsets)
}

fn main() {
  hit = Rect { x: 700, y: 40, width: 100, height: 30 }
  var areas: List<Area> = [carousel, panel, page]
  areas = show("The hit", areas, hit)
  areas = show("The same hit", areas, hit)
  areas = show("A hit that straddles two pages of the carousel", areas, Rect { ..hit, x: 600 })
  _ = show("A wide banner", areas, Rect { x: 100, width: 500, height: 120 })
}
