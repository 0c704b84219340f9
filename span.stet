// Numbers and intervals along one axis.

// Up to here a float can store every whole number, so a layout can't have exact positions beyond
// it. An Int can still take the sum of several.
pub const limit = 1 << 53

pub type Coordinate = Int where -limit <= it <= limit
pub type Length = Int where 0 <= it <= limit

// A sum of a few coordinates and lengths.
const edge_limit = 8 * limit
type Edge = Int where -edge_limit <= it <= edge_limit

// The difference between two edges, or between two sizes.
pub type Distance = Int where -2 * edge_limit <= it <= 2 * edge_limit

// An interval that includes both of its ends, so that a caret, which has no width, is a span too.
pub data Span { low: Edge, high: Edge } where low <= high

pub const everywhere = Span { low: -edge_limit, high: edge_limit }

pub fn Span.size(self) -> Int { @high - @low }

// Returns what two spans have in common, which is a single point if they only touch.
pub fn Span.overlap(self, other: Span) -> Span? {
  low = max(@low, other.low)
  high = min(@high, other.high)
  if low <= high { Span { low, high } } else { none }
}

// Returns the piece of a span that shows within some bounds. A caret on their edge shows, but a
// longer span that only touches them doesn't.
pub fn Span.piece_in(self, bounds: Span) -> Span? {
  piece = try @overlap(bounds)
  if piece.size() > 0 or @size() == 0 { piece } else { none }
}
