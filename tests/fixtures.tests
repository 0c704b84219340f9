// Areas and targets that the examples share.
import intoview { Alignment, Area, Extent, Insets, Point, Rect, scroll_into_view }

// A page that's 100 by 100, with content that's 1000 tall.
pub fn page(offset: Int = 0) -> Area {
  Area {
    frame: Rect { width: 100, height: 100 },
    content: Extent { width: 100, height: 1000 },
    offset: Point { y: offset },
  }
}

// A toolbar and the keyboard leave 56 to 360 of it open.
pub fn phone(offset: Int = 0) -> Area {
  Area {
    frame: Rect { width: 360, height: 640 },
    content: Extent { width: 360, height: 3000 },
    offset: Point { y: offset },
    covered: Insets { top: 56, bottom: 280 },
  }
}

// A carousel that's 100 by 20, with content that's 500 wide.
pub fn carousel(offset: Int = 0) -> Area {
  Area {
    frame: Rect { width: 100, height: 20 },
    content: Extent { width: 500, height: 20 },
    offset: Point { x: offset },
  }
}

// Places an area in the content of the next one out.
pub fn placed(area: Area, x: Int, y: Int) -> Area {
  Area { ..area, frame: Rect { ..area.frame, x, y } }
}

// A target in a page.
pub fn row(y: Int, height: Int) -> Rect { Rect { y, width: 100, height } }

// A target in a carousel.
pub fn card(x: Int, width: Int) -> Rect { Rect { x, width, height: 20 } }

// The new offsets along one axis.
pub fn scrolled_x(areas: [Area], target: Rect, alignment: Alignment = :nearest) -> List<Int> {
  scroll_into_view(areas, target, horizontal: alignment).offsets.map(offset => Int(offset.x))
}

pub fn scrolled_y(areas: [Area], target: Rect, alignment: Alignment = :nearest) -> List<Int> {
  scroll_into_view(areas, target, vertical: alignment).offsets.map(offset => Int(offset.y))
}
