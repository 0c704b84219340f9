// The terms that proved.stet uses for its rules about one axis. They only read the fields that a
// caller fills in. They must call none of the package's code, or a slip there would change the
// rules along with it.
import ./intoview { Area, Coordinate, Point, Rect }

pub type Axis = x | y

pub spec fn along(point: Point, axis: Axis) -> Int {
  if axis == :x { point.x } else { point.y }
}

// From left to right, or from top to bottom.
pub spec data Stretch { low: Int, high: Int }

pub spec fn stretch_of(rect: Rect, axis: Axis) -> Stretch {
  match axis {
    :x => Stretch { low: rect.x, high: rect.x + rect.width }
    :y => Stretch { low: rect.y, high: rect.y + rect.height }
  }
}

pub spec fn Stretch.moved(self, distance: Int) -> Stretch {
  Stretch { low: @low + distance, high: @high + distance }
}

pub spec fn Stretch.holds(self, other: Stretch) -> Bool {
  @low <= other.low and other.high <= @high
}

// One axis of an area.
pub spec data Line {
  position: Int,
  overflow: Int,       // It's negative if the content is smaller than the frame.
  uncovered: Stretch,  // It's measured from the frame's left or top.
  is_reversed: Bool,
  snaps: List<Coordinate>,
}

pub spec fn line_of(area: Area, axis: Axis) -> Line {
  match axis {
    :x => Line {
      position: area.frame.x,
      overflow: area.content.width - area.frame.width,
      uncovered: Stretch { low: area.covered.left, high: area.frame.width - area.covered.right },
      is_reversed: area.is_reversed_x,
      snaps: area.snaps_x,
    }
    :y => Line {
      position: area.frame.y,
      overflow: area.content.height - area.frame.height,
      uncovered: Stretch { low: area.covered.top, high: area.frame.height - area.covered.bottom },
      is_reversed: area.is_reversed_y,
      snaps: area.snaps_y,
    }
  }
}

pub spec fn Line.last_offset(self) -> Int { max(@overflow, 0) }
pub spec fn Line.allows(self, offset: Int) -> Bool { 0 <= offset <= @last_offset() }

// How far an offset moves the content from the frame's left or top.
pub spec fn Line.shift(self, offset: Int) -> Int {
  if @is_reversed { offset - @overflow } else { -offset }
}

// Says that there's an offset for each area, and that they're in range on one axis.
pub spec fn are_allowed(areas: [Area], offsets: [Point], axis: Axis) -> Bool {
  offsets.size == areas.size
    and every i in 0..areas.size { line_of(areas[i], axis).allows(along(offsets[i], axis)) }
}

// Says that some offsets draw a stretch of area i's content clear of the covers of that area, and
// of each one outside it. The other axis may still hide it.
pub spec fn is_in_view(areas: [Area], offsets: [Point], axis: Axis, i: Int, part: Stretch) -> Bool {
  decreases areas.size - i

  area = areas.get(i) else return true
  offset = offsets.get(i) else return false
  line = line_of(area, axis)
  drawn = part.moved(line.shift(along(offset, axis)))

  line.uncovered.low < line.uncovered.high
    and line.uncovered.holds(drawn)
    and is_in_view(areas, offsets, axis, i + 1, drawn.moved(line.position))
}
