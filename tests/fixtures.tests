// Areas, targets and answers that the worked examples share.
import intoview {
  Alignment, Area, Coordinate, Extent, Insets, Outcome, Point, Rect, Visibility, scroll_into_view,
}

pub const largest = 1 << 53

// An area that's 100 wide, and only scrolls vertically.
pub fn column(height: Int, content: Int, snaps: List<Coordinate> = [], offset: Int = 0) -> Area {
  Area {
    frame: Rect { width: 100, height },
    content: Extent { width: 100, height: content },
    offset: Point { y: offset },
    snaps_y: snaps,
  }
}

// An area that's 20 tall, and only scrolls across.
pub fn strip(width: Int, content: Int, snaps: List<Coordinate> = [], offset: Int = 0) -> Area {
  Area {
    frame: Rect { width, height: 20 },
    content: Extent { width: content, height: 20 },
    offset: Point { x: offset },
    snaps_x: snaps,
  }
}

pub fn page(offset: Int = 0) -> Area { column(100, 1000, offset: offset) }
pub fn list(offset: Int = 0) -> Area { column(200, 2000, offset: offset) }
pub fn carousel(offset: Int = 0) -> Area { strip(100, 500, offset: offset) }

// It's at 600 in the next area's content.
pub fn panel() -> Area { placed(column(50, 400), 0, 600) }

// A toolbar and the keyboard leave 56 to 360 of it open.
pub fn phone(offset: Int = 0) -> Area {
  Area {
    frame: Rect { width: 360, height: 640 },
    content: Extent { width: 360, height: 3000 },
    offset: Point { y: offset },
    covered: Insets { top: 56, bottom: 280 },
  }
}

// Places an area in the content of the next one out.
pub fn placed(area: Area, x: Int, y: Int) -> Area {
  Area { ..area, frame: Rect { ..area.frame, x, y } }
}

pub fn held(area: Area) -> Area { Area { ..area, is_held_y: true } }

// A target in a column.
pub fn row(y: Int, height: Int) -> Rect { Rect { y, width: 100, height } }

// A target in a strip.
pub fn card(x: Int, width: Int) -> Rect { Rect { x, width, height: 20 } }

// The new offsets along one axis.
pub fn scrolled_x(areas: [Area], target: Rect, alignment: Alignment = :nearest) -> List<Int> {
  scroll_into_view(areas, target, horizontal: alignment).offsets.map(offset => Int(offset.x))
}

pub fn scrolled_y(areas: [Area], target: Rect, alignment: Alignment = :nearest) -> List<Int> {
  scroll_into_view(areas, target, vertical: alignment).offsets.map(offset => Int(offset.y))
}

// An outcome in which no area is scrolled across.
pub fn outcome_y(offsets: [Int], visibility: Visibility) -> Outcome {
  Outcome { offsets: offsets.map(y => Point { y }), visibility }
}
