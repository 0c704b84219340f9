// One axis of one scrolling area. The two axes don't affect each other, so every rule is written
// once, for a track.
//
// Positions always grow rightward or downward, from low to high. Only offsets follow the direction
// of scrolling.
import ./span { Coordinate, Length, Span }

pub data Track {
  position: Coordinate,  // Where the viewport is, in the content of the next track out.
  viewport: Length,
  content: Length,
  offset: Coordinate,
  covered_low: Length,
  covered_high: Length,
  is_reversed: Bool,
}

// Returns the position in the content that's at the viewport's low edge, at a given offset.
fn Track.origin(self, offset: Coordinate) -> Int {
  if @is_reversed { @content - @viewport - offset } else { offset }
}

// A part of a viewport that content can show through, measured from the viewport's low edge.
pub data Window { low: Length, high: Length } where low <= high

// Returns the part of the viewport that's uncovered, and lies in a span of the outer content.
pub fn Track.window(self, outer: Span) -> Window? {
  if @covered_low + @covered_high >= @viewport { return none }
  low = max(@covered_low, outer.low - @position)
  high = min(@viewport - @covered_high, outer.high - @position)
  if low <= high { Window { low, high } } else { none }
}

// Returns the content that's in a window at a given offset.
pub fn Track.content_in(self, window: Window, offset: Coordinate) -> Span {
  origin = @origin(offset)
  Span { low: origin + window.low, high: origin + window.high }
}
