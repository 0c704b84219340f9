// One axis of one scrolling area. The two axes don't affect each other, so every rule is written
// once, for a track.
//
// Positions always grow rightward or downward, from low to high. Only offsets follow the direction
// of scrolling. README.md says what a track's opening and its part of the target are.
import ./span { Coordinate, Distance, Length, Span }

pub type Alignment = nearest | start | center | end

// The gaps to leave between a part and the two edges of an opening.
pub data Room { low: Length, high: Length }

// How a caller wants the target placed along one axis.
pub data Request { alignment: Alignment, room: Room }

pub data Track {
  position: Coordinate,  // Where the frame is, in the content of the next track out.
  frame: Length,
  content: Length,
  offset: Coordinate,
  covered_low: Length,
  covered_high: Length,
  is_reversed: Bool,
  is_held: Bool,
  snaps: List<Coordinate>,
  room: Room,
}

pub fn Track.max_offset(self) -> Length { max(@content - @frame, 0) }

// Returns the closest offset that's in the scrolling range.
pub fn Track.in_range(self, offset: Int) -> Length { offset.clamp(0, @max_offset()) }

// Returns the position in the content that's at the frame's low edge, at a given offset.
fn Track.origin(self, offset: Coordinate) -> Int {
  if @is_reversed { @content - @frame - offset } else { offset }
}

// Where content can show through a frame, measured from the frame's low edge. It always has some
// size, since not even a caret shows through less.
pub data Opening { low: Length, high: Length } where low < high

pub type OpeningSize = Length where it > 0

pub fn Opening.size(self) -> OpeningSize { @high - @low }

// What a track has to know about the rest of its chain.
pub data Context {
  // It's only as much of the frame as the outer tracks could scroll into view. Aiming for the whole
  // frame could leave the target where they can't follow.
  opening: Opening,
  shortest_outer_opening: OpeningSize?,  // It's none for the outermost track.
  is_innermost_reversed: Bool,
}

// Returns what's uncovered of the frame, and lies in a span of the outer content.
pub fn Track.opening_in(self, outer: Span) -> Opening? {
  low = max(@covered_low, outer.low - @position)
  high = min(@frame - @covered_high, outer.high - @position)
  if low < high { Opening { low, high } } else { none }
}

// Returns the content that's in an opening at a given offset.
pub fn Track.content_in(self, opening: Opening, offset: Coordinate) -> Span {
  origin = @origin(offset)
  Span { low: origin + opening.low, high: origin + opening.high }
}

// Returns all the content that scrolling can bring into an opening. A held track only reaches what
// it shows now, so the tracks inside it have to put the target there.
pub fn Track.reach(self, opening: Opening) -> Span {
  if @is_held { return @content_in(opening, @in_range(@offset)) }

  unscrolled = @content_in(opening, 0)
  scrolled = @content_in(opening, @max_offset())
  Span { low: min(unscrolled.low, scrolled.low), high: max(unscrolled.high, scrolled.high) }
}

// Returns the next track's part, which is what this one shows of its own at a given offset. A caret
// on the opening's edge takes along the unit beside it, or the outer tracks could stop at that edge
// and show none of the opening.
pub fn Track.carry(self, opening: Opening, offset: Coordinate, part: Span) -> Span? {
  shown = @content_in(opening, offset)
  piece = try part.piece_in(shown)
  shift = @position - @origin(offset)
  Span { low: min(piece.low, shown.high - 1) + shift, high: max(piece.high, shown.low + 1) + shift }
}

// Returns the offset to scroll to. The numbered steps are README.md's, and the rest of this file
// takes them in the same order.
pub fn Track.offset_for(self, context: Context, part: Span, request: Request) -> Length {
  current = @in_range(@offset)
  if @is_held { return current }

  // 1. Show the most.
  fit = @fit(context.opening, part)
  fullest = @offsets_showing_most(fit)

  // 2. Stay, if nearest can.
  if request.alignment == :nearest and (fullest.has(current) or @shows_enough(context, part)) {
    return current
  }

  // 3. Snap.
  heeded = heeded_offsets(fullest, fit, context.opening, request.alignment)

  // 4. Leave room, and 5. align: on a heeded snap point if there is one, and otherwise anywhere.
  aim = @aim_for(fit, context, request)
  @best_snap(heeded, aim) else aim.best_offset()
}

// How a part fits an opening.
pub data Fit {
  // The offsets that line up their low edges, and their high edges. They may be out of range.
  at_low: Distance,
  at_high: Distance,
  is_long: Bool,  // The part is longer than the opening.
}

pub fn Track.fit(self, opening: Opening, part: Span) -> Fit {
  unscrolled = @content_in(opening, 0)
  (low, high) = (part.low - unscrolled.low, part.high - unscrolled.high)
  (at_low, at_high) = if @is_reversed { (-low, -high) } else { (low, high) }
  Fit { at_low, at_high, is_long: part.size() > opening.size() }
}

// The lower of those offsets, and the higher.
fn Fit.first(self) -> Distance { min(@at_low, @at_high) }
fn Fit.last(self) -> Distance { max(@at_low, @at_high) }

// All the offsets from first to last.
pub data Offsets { first: Length, last: Length } where first <= last

fn Offsets.has(self, offset: Length) -> Bool { @first <= offset <= @last }

pub fn Offsets.distance_to(self, offset: Length) -> Int {
  max(@first - offset, 0) + max(offset - @last, 0)
}

// Step 1. From one lined-up edge to the other, either the opening contains the part or the part
// fills the opening. If all of that is out of range, this is the nearer end of the range.
fn Track.offsets_showing_most(self, fit: Fit) -> Offsets {
  Offsets { first: @in_range(fit.first()), last: @in_range(fit.last()) }
}

// Step 2. Says that the track already shows enough to fill the shortest opening outside it. Showing
// more here would show no more on the screen, and would lose the reader's place.
fn Track.shows_enough(self, context: Context, part: Span) -> Bool {
  enough = context.shortest_outer_opening else return false
  shown = part.overlap(@content_in(context.opening, @in_range(@offset))) else return false
  shown.size() >= enough
}

// Step 3. Returns those of the fullest offsets at which a snap point is heeded. Many offsets fill
// the opening with a long part, and most of them hide the place that was asked for.
fn heeded_offsets(fullest: Offsets, fit: Fit, opening: Opening, alignment: Alignment) -> Offsets? {
  if not fit.is_long { return fullest }

  match alignment {
    :nearest => fullest
    :start | :end => none
    :center => {
      // The part's middle shows for half an opening on either side of the exact center.
      first = max(fullest.first, (fit.at_low + fit.at_high - opening.size()).ceil_div(2))
      last = min(fullest.last, (fit.at_low + fit.at_high + opening.size()).floor_div(2))
      if first <= last { Offsets { first, last } } else { none }
    }
  }
}

// Returns the heeded snap point that best meets an aim. A snap point that's out of range stands for
// the end of the range, as the last cards of a carousel usually do.
fn Track.best_snap(self, heeded: Offsets?, aim: Aim) -> Length? {
  spec candidates = @snaps
    .map(snap => @in_range(snap))
    .filter(offset => heeded is some(offsets) and offsets.has(offset))

  claim if result is some(best) {
    candidates.has(best) and every offset in candidates { not aim.prefers(offset, best) }
  } else {
    candidates.is_empty()
  }

  offsets = try heeded
  var chosen: Length? = none
  for snap in @snaps {
    offset = @in_range(snap)
    if not offsets.has(offset) { continue }
    if chosen is some(best) and not aim.prefers(offset, best) { continue }
    chosen = offset
  }

  chosen
}

// What steps 4 and 5 ask for. The aligned offset may lie outside the roomiest ones, and moving it
// in would change how ties are broken.
pub data Aim { roomiest: Offsets, aligned: Length }

pub fn Track.aim_for(self, fit: Fit, context: Context, request: Request) -> Aim {
  Aim {
    roomiest: @offsets_leaving_most_room(fit, request.room),
    aligned: @aligned_offset(fit, context, request.alignment),
  }
}

// The offset with more room wins, then the one that's closer to being aligned, and then the lower.
pub fn Aim.prefers(self, offset: Length, rival: Length) -> Bool {
  (lost, rival_lost) = (@roomiest.distance_to(offset), @roomiest.distance_to(rival))
  if lost != rival_lost { return lost < rival_lost }

  (miss, rival_miss) = ((offset - @aligned).abs(), (rival - @aligned).abs())
  miss < rival_miss or (miss == rival_miss and offset < rival)
}

// Returns the offset that it prefers to every other.
fn Aim.best_offset(self) -> Length { @aligned.clamp(@roomiest.first, @roomiest.last) }

// Step 4. These are among the offsets that show the most. Each of the others leaves less room by
// its distance from them.
fn Track.offsets_leaving_most_room(self, fit: Fit, requested: Room) -> Offsets {
  spare = if fit.is_long { 0 } else { fit.last() - fit.first() }
  if spare == 0 { return @offsets_showing_most(fit) }
  (start_room, end_room) = @share_room(requested, spare)

  // A higher offset draws the part closer to the start.
  Offsets { first: @in_range(fit.first() + end_room), last: @in_range(fit.last() - start_room) }
}

// Returns the room to leave at the start of an opening and at its end. Each side can have half of
// what's spare, and more if the other doesn't want it. The start's half has any odd unit.
fn Track.share_room(self, requested: Room, spare: Int) -> (Length, Length) {
  require spare >= 0
  claim result.0 + result.1 <= spare

  (low, high) = (max(@room.low, requested.low), max(@room.high, requested.high))
  (start, end) = if @is_reversed { (high, low) } else { (low, high) }
  start_share = min(start, max(spare.ceil_div(2), spare - end))
  (start_share, min(end, spare - start_share))
}

// Step 5. Returns the offset in range that the alignment asks for without room.
fn Track.aligned_offset(self, fit: Fit, context: Context, alignment: Alignment) -> Length {
  // Only one edge of a long part can show, so every track has to go for the same one.
  starts_high = if fit.is_long { context.is_innermost_reversed } else { @is_reversed }
  @in_range(match alignment {
    :nearest => @offset
    :start => if starts_high { fit.at_high } else { fit.at_low }
    :center => (fit.at_low + fit.at_high).floor_div(2)
    :end => if starts_high { fit.at_low } else { fit.at_high }
  })
}
