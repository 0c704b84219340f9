// Works out how nested scrolling areas should move to bring a rectangle into view.
//
// A chain of areas is listed from the innermost, which holds the target, to the outermost. A
// rectangle is measured from the top left corner of the content that holds it, so scrolling doesn't
// change it. All numbers are whole, in a unit that the caller chooses.

pub module

import ./chain
import ./span { Span }
import ./track { Track }

// These go up to 2^53, and a Length can't be negative.
pub type Coordinate = span.Coordinate
pub type Length = span.Length

pub data Point { x: Coordinate = 0, y: Coordinate = 0 }
pub data Extent { width: Length, height: Length }

pub data Rect { x: Coordinate = 0, y: Coordinate = 0, width: Length, height: Length }
  where x + width <= span.limit and y + height <= span.limit

// How far toolbars, a keyboard and the like reach in from each edge of a viewport.
pub data Insets { top: Length = 0, right: Length = 0, bottom: Length = 0, left: Length = 0 }

pub data Area {
  // The viewport, as a rectangle in the next area's content. The outermost's x and y don't matter.
  frame: Rect,
  content: Extent,
  // How far the area is scrolled from its start. The range is from 0 to the content's size less the
  // frame's, or is just 0 if the content fits.
  offset: Point = Point {},
  covered: Insets = Insets {},
  // A reversed axis starts at the right or the bottom, and its offset grows leftward or upward.
  is_reversed_x: Bool = false,
  is_reversed_y: Bool = false,
}

// How much of a target can be seen. A part is in the same coordinates as the target.
pub type Visibility = hidden | partial(Rect) | whole

// Says how much of the target shows through all of the areas, without scrolling them.
pub fn visibility(areas: [Area], target: Rect) -> Visibility {
  x = chain.visible_part(areas.map(x_track), x_span(target)) else return :hidden
  y = chain.visible_part(areas.map(y_track), y_span(target)) else return :hidden
  part = Rect { x: x.low, y: y.low, width: x.size(), height: y.size() }
  if part == target { :whole } else { :partial(part) }
}

fn x_span(rect: Rect) -> Span { Span { low: rect.x, high: rect.x + rect.width } }
fn y_span(rect: Rect) -> Span { Span { low: rect.y, high: rect.y + rect.height } }

fn x_track(area: Area) -> Track {
  Track {
    position: area.frame.x,
    viewport: area.frame.width,
    content: area.content.width,
    offset: area.offset.x,
    covered_low: area.covered.left,
    covered_high: area.covered.right,
    is_reversed: area.is_reversed_x,
  }
}

fn y_track(area: Area) -> Track {
  Track {
    position: area.frame.y,
    viewport: area.frame.height,
    content: area.content.height,
    offset: area.offset.y,
    covered_low: area.covered.top,
    covered_high: area.covered.bottom,
    is_reversed: area.is_reversed_y,
  }
}
