// Works out how nested scrolling areas should move to bring a rectangle into view.
//
// A chain of areas is listed from the innermost, which contains the target, to the outermost. A
// rectangle is measured from the top left corner of the content that it's in, so scrolling doesn't
// change it. All numbers are whole, in a unit that the caller chooses.

pub module

must not panic

import ./chain
import ./span { Span }
import ./track { Request, Room, Track }

// These go up to 2^53, and a Length can't be negative.
pub type Coordinate = span.Coordinate
pub type Length = span.Length

pub data Point { x: Coordinate = 0, y: Coordinate = 0 }
pub data Extent { width: Length, height: Length }

pub data Rect { x: Coordinate = 0, y: Coordinate = 0, width: Length, height: Length }
  where x + width <= span.limit and y + height <= span.limit

// A length for each side of the screen, such as how far a toolbar or a keyboard reaches in.
pub data Insets { top: Length = 0, right: Length = 0, bottom: Length = 0, left: Length = 0 }

pub data Area {
  // Where the area is drawn, in the next area's content. The outermost's x and y don't matter.
  frame: Rect,
  content: Extent,
  // How far the area is scrolled from its start. The range is from 0 to the content's size less the
  // frame's, or is just 0 if the content fits.
  offset: Point = Point {},
  covered: Insets = Insets {},
  // A reversed axis starts at the right or the bottom, and its offset grows leftward or upward.
  is_reversed_x: Bool = false,
  is_reversed_y: Bool = false,
  // The offsets that the area prefers to rest at, in any order.
  snaps_x: List<Coordinate> = [],
  snaps_y: List<Coordinate> = [],
  // The gaps that the area tries to leave around any target, unless a request asks for more.
  room: Insets = Insets {},
  // Along a held axis, the area isn't scrolled for a target. It's still pulled into range.
  is_held_x: Bool = false,
  is_held_y: Bool = false,
}

// How much of a target can be seen. A piece is in the same coordinates as the target.
pub type Visibility = hidden | partial(Rect) | whole

// Where the target should end up along one axis. :nearest moves as little as it can. :start and
// :end follow each area's own direction, or the innermost's where the target is too long to fit.
pub type Alignment = track.Alignment

// The new offsets, in the order of the areas, and what can be seen once they've been applied.
pub data Outcome { offsets: List<Point>, visibility: Visibility }

// Works out where each area should scroll to, to show as much of the target as any holds allow.
// Each area tries to leave room around the target, but never at the cost of showing less of it.
pub fn scroll_into_view(
  areas: [Area],
  target: Rect,
  horizontal: Alignment = :nearest,
  vertical: Alignment = :nearest,
  room: Insets = Insets {},
) -> Outcome {
  claim terminates
  claim result.offsets.size == areas.size
  claim every i in 0..areas.size { is_in_range(areas[i], result.offsets[i]) }
  claim every i in 0..areas.size {
    x = chain.offset_at(areas.map(x_track), x_span(target), x_request(horizontal, room), i)
    y = chain.offset_at(areas.map(y_track), y_span(target), y_request(vertical, room), i)
    result.offsets[i].x == x and result.offsets[i].y == y
  }

  claim result.visibility == visibility(with_offsets(areas, result.offsets), target)

  xs = chain.scroll(areas.map(x_track), x_span(target), x_request(horizontal, room))
  ys = chain.scroll(areas.map(y_track), y_span(target), y_request(vertical, room))
  offsets = List.filled_by(areas.size, i => Point { x: xs[i], y: ys[i] })
  Outcome { offsets, visibility: visibility(with_offsets(areas, offsets), target) }
}

pub spec fn is_in_range(area: Area, offset: Point) -> Bool {
  0 <= offset.x <= max(area.content.width - area.frame.width, 0)
    and 0 <= offset.y <= max(area.content.height - area.frame.height, 0)
}

// Returns the areas as they are after scrolling to the given offsets.
pub fn with_offsets(areas: [Area], offsets: [Point]) -> List<Area> {
  require offsets.size == areas.size
  claim result.size == areas.size
  claim every i in 0..areas.size { result[i] == Area { ..areas[i], offset: offsets[i] } }

  List.filled_by(areas.size, i => Area { ..areas[i], offset: offsets[i] })
}

// Says how much of the target shows through all of the areas, without scrolling them.
pub fn visibility(areas: [Area], target: Rect) -> Visibility {
  x = chain.visible_piece(areas.map(x_track), x_span(target)) else return :hidden
  y = chain.visible_piece(areas.map(y_track), y_span(target)) else return :hidden
  piece = Rect { x: x.low, y: y.low, width: x.size(), height: y.size() }
  if piece == target { :whole } else { :partial(piece) }
}

internal fn x_span(rect: Rect) -> Span { Span { low: rect.x, high: rect.x + rect.width } }
internal fn y_span(rect: Rect) -> Span { Span { low: rect.y, high: rect.y + rect.height } }

fn x_room(room: Insets) -> Room { Room { low: room.left, high: room.right } }
fn y_room(room: Insets) -> Room { Room { low: room.top, high: room.bottom } }

internal fn x_request(alignment: Alignment, room: Insets) -> Request {
  Request { alignment, room: x_room(room) }
}

internal fn y_request(alignment: Alignment, room: Insets) -> Request {
  Request { alignment, room: y_room(room) }
}

internal fn x_track(area: Area) -> Track {
  Track {
    position: area.frame.x,
    frame: area.frame.width,
    content: area.content.width,
    offset: area.offset.x,
    covered_low: area.covered.left,
    covered_high: area.covered.right,
    is_reversed: area.is_reversed_x,
    is_held: area.is_held_x,
    snaps: area.snaps_x,
    room: x_room(area.room),
  }
}

internal fn y_track(area: Area) -> Track {
  Track {
    position: area.frame.y,
    frame: area.frame.height,
    content: area.content.height,
    offset: area.offset.y,
    covered_low: area.covered.top,
    covered_high: area.covered.bottom,
    is_reversed: area.is_reversed_y,
    is_held: area.is_held_y,
    snaps: area.snaps_y,
    room: y_room(area.room),
  }
}
