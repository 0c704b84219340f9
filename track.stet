// One axis of one scrolling area. The two axes don't affect each other, so every rule is written
// once, for a track.
//
// Positions always grow rightward or downward, from low to high. Only offsets follow the direction
// of scrolling.
import ./span { Coordinate, Length, Span }

pub type Alignment = nearest | start | center | end

// The gaps to leave between a target and the two edges of a window.
pub data Room { low: Length, high: Length }

// How a caller wants the target placed along one axis.
pub data Request { alignment: Alignment, room: Room, is_innermost_reversed: Bool }

pub data Track {
  position: Coordinate,  // Where the viewport is, in the content of the next track out.
  viewport: Length,
  content: Length,
  offset: Coordinate,
  covered_low: Length,
  covered_high: Length,
  is_reversed: Bool,
  is_held: Bool,
  snaps: List<Coordinate>,
  room: Room,
}

pub fn Track.max_offset(self) -> Length { max(@content - @viewport, 0) }

// Returns the closest offset that's in the scrolling range.
pub fn Track.in_range(self, offset: Int) -> Length { offset.clamp(0, @max_offset()) }

// Returns the position in the content that's at the viewport's low edge, at a given offset.
fn Track.origin(self, offset: Coordinate) -> Int {
  if @is_reversed { @content - @viewport - offset } else { offset }
}

// A part of a viewport that content can show through, measured from the viewport's low edge. It
// always has some size, since not even a caret shows through less.
pub data Window { low: Length, high: Length } where low < high

pub type WindowSize = Length where it > 0

pub fn Window.size(self) -> WindowSize { @high - @low }

// Returns the part of the viewport that's uncovered, and lies in a span of the outer content.
pub fn Track.window(self, outer: Span) -> Window? {
  low = max(@covered_low, outer.low - @position)
  high = min(@viewport - @covered_high, outer.high - @position)
  if low < high { Window { low, high } } else { none }
}

// Returns the content that's in a window at a given offset.
pub fn Track.content_in(self, window: Window, offset: Coordinate) -> Span {
  origin = @origin(offset)
  Span { low: origin + window.low, high: origin + window.high }
}

// Returns all the content that scrolling can bring into a window. A held track only reaches what it
// shows now, so the tracks inside it have to put the target there.
pub fn Track.reach(self, window: Window) -> Span {
  if @is_held { return @content_in(window, @in_range(@offset)) }

  unscrolled = @content_in(window, 0)
  scrolled = @content_in(window, @max_offset())
  Span { low: min(unscrolled.low, scrolled.low), high: max(unscrolled.high, scrolled.high) }
}

// Returns the part of a target that a window shows at a given offset, as a span of the outer
// content. A caret on the window's edge takes along the unit beside it, or the outer tracks could
// stop at that edge and show none of the window.
pub fn Track.carry(self, window: Window, offset: Coordinate, target: Span) -> Span? {
  shown = @content_in(window, offset)
  part = try target.part_in(shown)
  shift = @position - @origin(offset)
  Span { low: min(part.low, shown.high - 1) + shift, high: max(part.high, shown.low + 1) + shift }
}

// Returns the offsets that line a target up with the start of a window, and with its end. They may
// be out of range.
fn Track.aligned_offsets(self, window: Window, target: Span) -> (Int, Int) {
  unscrolled = @content_in(window, 0)
  if @is_reversed {
    (unscrolled.high - target.high, unscrolled.low - target.low)
  } else {
    (target.low - unscrolled.low, target.high - unscrolled.high)
  }
}

// Returns the room to leave at the start of a window and at its end. Each side can have half of
// what's spare, and more if the other doesn't want it. The start's half has any odd unit.
fn Track.share_room(self, requested: Room, spare: Length) -> (Length, Length) {
  (low, high) = (max(@room.low, requested.low), max(@room.high, requested.high))
  (start, end) = if @is_reversed { (high, low) } else { (low, high) }
  start_share = min(start, max(spare.ceil_div(2), spare - end))
  (start_share, min(end, spare - start_share))
}

// The offsets from first to last leave the most room. The preferred one is what the alignment asks
// for without room. It may lie outside them, and moving it in would change how ties are broken.
pub data Aim { first: Length, last: Length, preferred: Length }

// Returns how much less room an offset leaves than the best ones do.
pub fn Aim.room_lost(self, offset: Length) -> Int {
  max(@first - offset, 0) + max(offset - @last, 0)
}

// The offset with more room wins, then the closer one, and then the lower one.
pub fn Aim.prefers(self, offset: Length, rival: Length) -> Bool {
  (lost, rival_lost) = (@room_lost(offset), @room_lost(rival))
  if lost != rival_lost { return lost < rival_lost }

  distance = (offset - @preferred).abs()
  rival_distance = (rival - @preferred).abs()
  distance < rival_distance or (distance == rival_distance and offset < rival)
}

// Works out where the room and the alignment want the track to be, before any snapping.
pub fn Track.aim_for(self, window: Window, target: Span, request: Request) -> Aim {
  (at_start, at_end) = @aligned_offsets(window, target)
  (start_room, end_room) = @share_room(request.room, max(window.size() - target.size(), 0))

  // Only one edge of a longer target can show, so every track has to go for the same one.
  is_swapped = target.size() > window.size() and @is_reversed != request.is_innermost_reversed
  preferred = match request.alignment {
    :nearest => @offset
    :start => if is_swapped { at_end } else { at_start }
    :center => (at_start + at_end).floor_div(2)
    :end => if is_swapped { at_start } else { at_end }
  }

  // A higher offset draws the target closer to the start.
  Aim {
    first: @in_range(min(at_start, at_end) + end_room),
    last: @in_range(max(at_start, at_end) - start_room),
    preferred: @in_range(preferred),
  }
}

// Returns the offset to scroll to. Unless the track is held, it shows as much of the target as any
// offset would, or else enough to fill the bottleneck, which is the shortest window outside it.
pub fn Track.offset_for(
  self,
  window: Window,
  bottleneck: WindowSize?,
  target: Span,
  request: Request,
) -> Length {
  // It ends on a snap point if it heeds one that shows as much, unless nearest leaves it alone.
  claim if not @is_held and @amount_shown(window, target, result) is some(amount) {
    (request.alignment == :nearest and result == @in_range(@offset))
      or @snaps.any(snap => @in_range(snap) == result)
      or every snap in @snaps {
        (@amount_shown(window, target, @in_range(snap)) else -1) < amount
          or not @heeds(window, target, request.alignment, @in_range(snap))
      }
  }

  current = @in_range(@offset)
  if @is_held { return current }

  alignment = request.alignment
  (at_start, at_end) = @aligned_offsets(window, target)

  // Between those two, either the window holds the target or the target fills the window. So the
  // offsets from first to last are the ones that show the most.
  first = @in_range(min(at_start, at_end))
  last = @in_range(max(at_start, at_end))

  if alignment == :nearest {
    if first <= current <= last { return current }

    // Showing more here would show no more on the screen, and would lose the reader's place.
    if bottleneck is some(enough)
        and target.overlap(@content_in(window, current)) is some(shown)
        and shown.size() >= enough {
      return current
    }
  }

  aim = @aim_for(window, target, request)
  unsnapped = aim.preferred.clamp(aim.first, aim.last)
  if alignment == :nearest or target.size() <= window.size() {
    return @best_snap(aim, first, last) else unsnapped
  }

  // Many offsets fill the window with a longer target, and most hide the place that was asked for.
  if alignment != :center { return unsnapped }

  // The target's middle stays in the window for half a window either side of the exact center.
  lowest = (at_start + at_end - window.size()).ceil_div(2)
  highest = (at_start + at_end + window.size()).floor_div(2)
  @best_snap(aim, max(first, lowest), min(last, highest)) else unsnapped
}

spec fn Track.amount_shown(self, window: Window, target: Span, offset: Length) -> Int? {
  (try target.part_in(@content_in(window, offset))).size()
}

// Says whether a snap point at an offset counts, which it always does if the target fits.
spec fn Track.heeds(self, window: Window, target: Span, alignment: Alignment, at: Length) -> Bool {
  shown = @content_in(window, at)
  target.size() <= window.size()
    or alignment == :nearest
    or (alignment == :center and 2 * shown.low <= target.low + target.high <= 2 * shown.high)
}

// Returns the snap point from first to last that best meets an aim. A snap point that's out of
// range stands for the end of the range, as the last cards of a carousel usually do.
fn Track.best_snap(self, aim: Aim, first: Int, last: Int) -> Length? {
  spec allowed = @snaps.map(snap => @in_range(snap)).filter(offset => first <= offset <= last)

  claim if result is some(best) {
    allowed.has(best) and every offset in allowed { not aim.prefers(offset, best) }
  } else {
    allowed.is_empty()
  }

  var chosen: Length? = none
  for snap in @snaps {
    offset = @in_range(snap)
    if offset < first or offset > last { continue }
    if chosen is some(best) and not aim.prefers(offset, best) { continue }
    chosen = offset
  }

  chosen
}
