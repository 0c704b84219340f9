// One axis of one scrolling area. The two axes don't affect each other, so every rule is written
// once, for a track.
//
// Positions always grow rightward or downward, from low to high. Only offsets follow the direction
// of scrolling. README.md says what a track's opening and its part of the target are.
import ./span { Coordinate, Length, Span }

pub type Alignment = nearest | start | center | end

// The gaps to leave between a part and the two edges of an opening.
pub data Room { low: Length, high: Length }

// How a caller wants the target placed along one axis.
pub data Request { alignment: Alignment, room: Room }

pub data Track {
  position: Coordinate,  // Where the frame is, in the content of the next track out.
  frame: Length,
  content: Length,
  offset: Coordinate,
  covered_low: Length,
  covered_high: Length,
  is_reversed: Bool,
  is_held: Bool,
  snaps: List<Coordinate>,
  room: Room,
}

pub fn Track.max_offset(self) -> Length { max(@content - @frame, 0) }

// Returns the closest offset that's in the scrolling range.
pub fn Track.in_range(self, offset: Int) -> Length { offset.clamp(0, @max_offset()) }

// Returns the position in the content that's at the frame's low edge, at a given offset.
fn Track.origin(self, offset: Coordinate) -> Int {
  if @is_reversed { @content - @frame - offset } else { offset }
}

// Where content can show through a frame, measured from the frame's low edge. It always has some
// size, since not even a caret shows through less.
pub data Opening { low: Length, high: Length } where low < high

pub type OpeningSize = Length where it > 0

pub fn Opening.size(self) -> OpeningSize { @high - @low }

// What a track has to know about the rest of its chain.
pub data Context {
  // It's only as much of the frame as the outer tracks could scroll into view. Aiming for the whole
  // frame could leave the target where they can't follow.
  opening: Opening,
  shortest_outer_opening: OpeningSize?,  // It's none for the outermost track.
  is_innermost_reversed: Bool,
}

// Returns what's uncovered of the frame, and lies in a span of the outer content.
pub fn Track.opening_in(self, outer: Span) -> Opening? {
  low = max(@covered_low, outer.low - @position)
  high = min(@frame - @covered_high, outer.high - @position)
  if low < high { Opening { low, high } } else { none }
}

// Returns the content that's in an opening at a given offset.
pub fn Track.content_in(self, opening: Opening, offset: Coordinate) -> Span {
  origin = @origin(offset)
  Span { low: origin + opening.low, high: origin + opening.high }
}

// Returns all the content that scrolling can bring into an opening. A held track only reaches what
// it shows now, so the tracks inside it have to put the target there.
pub fn Track.reach(self, opening: Opening) -> Span {
  if @is_held { return @content_in(opening, @in_range(@offset)) }

  unscrolled = @content_in(opening, 0)
  scrolled = @content_in(opening, @max_offset())
  Span { low: min(unscrolled.low, scrolled.low), high: max(unscrolled.high, scrolled.high) }
}

// Returns the next track's part, which is what this one shows of its own at a given offset. A caret
// on the opening's edge takes along the unit beside it, or the outer tracks could stop at that edge
// and show none of the opening.
pub fn Track.carry(self, opening: Opening, offset: Coordinate, part: Span) -> Span? {
  shown = @content_in(opening, offset)
  piece = try part.piece_in(shown)
  shift = @position - @origin(offset)
  Span { low: min(piece.low, shown.high - 1) + shift, high: max(piece.high, shown.low + 1) + shift }
}

// Returns the offsets that line a part up with the start of an opening, and with its end. They may
// be out of range.
fn Track.aligned_offsets(self, opening: Opening, part: Span) -> (Int, Int) {
  unscrolled = @content_in(opening, 0)
  if @is_reversed {
    (unscrolled.high - part.high, unscrolled.low - part.low)
  } else {
    (part.low - unscrolled.low, part.high - unscrolled.high)
  }
}

// Returns the room to leave at the start of an opening and at its end. Each side can have half of
// what's spare, and more if the other doesn't want it. The start's half has any odd unit.
fn Track.share_room(self, requested: Room, spare: Length) -> (Length, Length) {
  (low, high) = (max(@room.low, requested.low), max(@room.high, requested.high))
  (start, end) = if @is_reversed { (high, low) } else { (low, high) }
  start_share = min(start, max(spare.ceil_div(2), spare - end))
  (start_share, min(end, spare - start_share))
}

// The offsets from first to last leave the most room. The preferred one is what the alignment asks
// for without room. It may lie outside them, and moving it in would change how ties are broken.
pub data Aim { first: Length, last: Length, preferred: Length }

// Returns how much less room an offset leaves than the best ones do.
pub fn Aim.room_lost(self, offset: Length) -> Int {
  max(@first - offset, 0) + max(offset - @last, 0)
}

// The offset with more room wins, then the closer one, and then the lower one.
pub fn Aim.prefers(self, offset: Length, rival: Length) -> Bool {
  (lost, rival_lost) = (@room_lost(offset), @room_lost(rival))
  if lost != rival_lost { return lost < rival_lost }

  distance = (offset - @preferred).abs()
  rival_distance = (rival - @preferred).abs()
  distance < rival_distance or (distance == rival_distance and offset < rival)
}

// Works out where the room and the alignment want the track to be, before any snapping.
pub fn Track.aim_for(self, context: Context, part: Span, request: Request) -> Aim {
  opening = context.opening
  (at_start, at_end) = @aligned_offsets(opening, part)
  (start_room, end_room) = @share_room(request.room, max(opening.size() - part.size(), 0))

  // Only one edge of a longer part can show, so every track has to go for the same one.
  is_swapped = part.size() > opening.size() and @is_reversed != context.is_innermost_reversed
  preferred = match request.alignment {
    :nearest => @offset
    :start => if is_swapped { at_end } else { at_start }
    :center => (at_start + at_end).floor_div(2)
    :end => if is_swapped { at_start } else { at_end }
  }

  // A higher offset draws the part closer to the start.
  Aim {
    first: @in_range(min(at_start, at_end) + end_room),
    last: @in_range(max(at_start, at_end) - start_room),
    preferred: @in_range(preferred),
  }
}

// Returns the offset to scroll to. Unless the track is held, it shows as much of the part as any
// offset would, or else enough to fill the shortest opening outside it.
pub fn Track.offset_for(self, context: Context, part: Span, request: Request) -> Length {
  current = @in_range(@offset)
  if @is_held { return current }

  (opening, alignment) = (context.opening, request.alignment)
  (at_start, at_end) = @aligned_offsets(opening, part)

  // Between those two, either the opening contains the part or the part fills the opening. So the
  // offsets from first to last are the ones that show the most.
  first = @in_range(min(at_start, at_end))
  last = @in_range(max(at_start, at_end))

  if alignment == :nearest {
    if first <= current <= last { return current }

    // Showing more here would show no more on the screen, and would lose the reader's place.
    if context.shortest_outer_opening is some(enough)
        and part.overlap(@content_in(opening, current)) is some(shown)
        and shown.size() >= enough {
      return current
    }
  }

  aim = @aim_for(context, part, request)
  unsnapped = aim.preferred.clamp(aim.first, aim.last)
  if alignment == :nearest or part.size() <= opening.size() {
    return @best_snap(aim, first, last) else unsnapped
  }

  // Many offsets fill the opening with a longer part, and most hide the place that was asked for.
  if alignment != :center { return unsnapped }

  // The part's middle stays in the opening for half an opening either side of the exact center.
  lowest = (at_start + at_end - opening.size()).ceil_div(2)
  highest = (at_start + at_end + opening.size()).floor_div(2)
  @best_snap(aim, max(first, lowest), min(last, highest)) else unsnapped
}

// Returns the snap point from first to last that best meets an aim. A snap point that's out of
// range stands for the end of the range, as the last cards of a carousel usually do.
fn Track.best_snap(self, aim: Aim, first: Int, last: Int) -> Length? {
  spec allowed = @snaps.map(snap => @in_range(snap)).filter(offset => first <= offset <= last)

  claim if result is some(best) {
    allowed.has(best) and every offset in allowed { not aim.prefers(offset, best) }
  } else {
    allowed.is_empty()
  }

  var chosen: Length? = none
  for snap in @snaps {
    offset = @in_range(snap)
    if offset < first or offset > last { continue }
    if chosen is some(best) and not aim.prefers(offset, best) { continue }
    chosen = offset
  }

  chosen
}
