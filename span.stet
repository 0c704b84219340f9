// Numbers and intervals along one axis.

// Up to here a float holds every whole number, so a layout can't have exact positions beyond it.
// It also leaves room to add several of them in an Int.
pub const limit = 1 << 53

pub type Coordinate = Int where -limit <= it <= limit
pub type Length = Int where 0 <= it <= limit

// A sum of a few coordinates and lengths.
const edge_limit = 8 * limit
type Edge = Int where -edge_limit <= it <= edge_limit

// An interval that includes both of its ends, so that a caret, which has no width, is a span too.
pub data Span { low: Edge, high: Edge } where low <= high

pub const everywhere = Span { low: -edge_limit, high: edge_limit }

pub fn Span.size(self) -> Int { @high - @low }

// Returns what two spans have in common, which is a single point if they only touch.
pub fn Span.overlap(self, other: Span) -> Span? {
  low = max(@low, other.low)
  high = min(@high, other.high)
  if low <= high { Span { low, high } } else { none }
}

// Returns the part of a target that shows in a window. A caret on the window's edge shows, but a
// wider target that only touches the window doesn't.
pub fn Span.part_in(self, window: Span) -> Span? {
  part = try @overlap(window)
  if part.size() > 0 or @size() == 0 { part } else { none }
}
