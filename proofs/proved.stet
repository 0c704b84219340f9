// Ties the terms of meaning.stet to the tracks and spans that the code works with.
part of proved

spec fn track_of(area: Area, axis: Axis) -> Track {
  if axis == :x { x_track(area) } else { y_track(area) }
}

spec fn tracks_of(areas: [Area], axis: Axis) -> [Track] {
  claim result.size == areas.size
  claim every i in 0..areas.size { result[i] == track_of(areas[i], axis) }

  if axis == :x { areas.map(x_track) } else { areas.map(y_track) }
}

spec fn span_of(rect: Rect, axis: Axis) -> Span {
  if axis == :x { x_span(rect) } else { y_span(rect) }
}

proof fn in_view_is_seen(areas: [Area], offsets: [Point], axis: Axis, i: Int, part: Stretch) {
  require offsets == areas.map(area => area.offset) and 0 <= i <= areas.size
  require part.low <= part.high and holds(span.everywhere, part.low, part.high - part.low)
  require is_in_view(areas, offsets, axis, i, part)
  decreases areas.size - i

  claim holds(seen_from(tracks_of(areas, axis), i), part.low, part.high - part.low)

  if i < areas.size {
    line = line_of(areas[i], axis)
    drawn = part.moved(line.shift(along(offsets[i], axis)))
    in_view_is_seen(areas, offsets, axis, i + 1, drawn.moved(line.position))
  }
}
