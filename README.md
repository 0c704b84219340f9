# intoview

Works out how each of several nested scrolling areas should move to reveal a rectangle, allowing for
covered edges, snap points and reversed directions, and leaving room around it if you ask. It only
computes, and you apply the offsets.

Add it to a program with `stet add PATH/TO/THIS/FOLDER ui/intoview`.

```stet
import ui/intoview { Area, Extent, Insets, Rect, scroll_into_view }

fn main() {
  carousel = Area {
    frame: Rect { x: 20, y: 900, width: 320, height: 120 },  // Where it is in the page's content.
    content: Extent { width: 1600, height: 120 },
    snaps_x: [0, 320, 640, 960, 1280],
  }

  page = Area {
    frame: Rect { width: 360, height: 640 },
    content: Extent { width: 360, height: 3000 },
    covered: Insets { top: 56, bottom: 280 },  // A toolbar and the keyboard.
  }

  hit = Rect { x: 700, y: 40, width: 100, height: 30 }  // In the carousel's content.
  outcome = scroll_into_view([carousel, page], hit, vertical: :center)

  for offset in outcome.offsets { Console.print("{offset.x}, {offset.y}") }  // 640, 0 and 0, 747
  match outcome.visibility {
    :whole => Console.print("all of it shows")
    :partial(part) => Console.print("{part.width} by {part.height} of it shows")
    :hidden => Console.print("none of it shows")
  }
}
```

demo/main.stet is a longer example, with three areas and a right-to-left carousel.

| Call | What it returns |
|-|-|
| `scroll_into_view(areas, target, horizontal, vertical, room)` | Each area's new offset, and how much of the target is then visible. Both alignments default to `:nearest`, and the room to 0. |
| `visibility(areas, target)` | How much of the target is visible now. |
| `with_offsets(areas, offsets)` | The areas after scrolling. It needs one offset for each. |

## Describing a layout
- List the areas from the **innermost to the outermost**.
- The target is measured from the top left corner of the innermost area's content, and each `frame`
  from that of the next area's content. Scrolling changes neither, and nor does a reversed direction.
- An `offset` is how far an area is scrolled from its start, from 0 to its content's size less its
  frame's. With `is_reversed_x` or `is_reversed_y` the start is the right or the bottom, and offsets
  are still positive. (A browser's `scrollLeft` is negative there, so negate it.)
- `snaps_x` and `snaps_y` are offsets, in any order.
- `covered` says how far something reaches in from each edge. It doesn't add to the scrolling range,
  so to let the last row rise above a keyboard, include that padding in `content`.
- Numbers are whole, up to 2^53, and so are a rectangle's right and bottom edges. For fractions of a
  pixel, use a smaller unit, such as 1/64 pixel.
- A target with no width counts as visible on the very edge of an area, such as the line between two
  pages. Give a caret the width that you draw it with, if all of that has to show.

## How it scrolls
| Alignment | Where the target goes, in the uncovered part of each area |
|-|-|
| `:nearest` | The least movement that shows all of it, or fills the area with it if it's too large |
| `:start`, `:end` | Against the edge that the area starts or ends at, if it fits |
| `:center` | In the middle |

Without room, the area then takes the closest snap point that shows as much of the target. If there's
none, it rests between snap points. The part of the target that it shows is carried to the next area
out. An area that can't show any of the target scrolls as near as it can, snap point or not.

If the target is too long for an area, many offsets show as much of it. So that a snap point doesn't
hide the place that you asked for, `:start` and `:end` then pay no heed to that area's snap points, and
`:center` only heeds those that leave the middle showing there.

Such an area can only show one end of the target. So there `:start` means the side at which the
innermost area starts, even if that one is held or can't scroll, and `:end` means the other side. In a
chat list that starts at the bottom, `:start` shows a long message's last line and `:end` its first,
whichever way the page runs.

So that a reader keeps their place, `:nearest` leaves an area where it is if it already shows enough of
the target to fill the smallest of the areas around it. One that shows less goes for the most that it
can show itself, on a snap point if it can, so it may still move farther than the screen needed.

An area also counts as covered any part of itself that the outer areas could never scroll into view.
So a panel lifts the target above the keyboard of a page that can't scroll.

**Ask again when a keyboard or another cover goes away.** If an area can't show any of the target, the
areas outside it stay where they are on that axis. So the target may still be out of sight once the
cover has gone.

## Leaving room
To keep a field's label and error message in sight, ask for room. Don't pad the target.

```stet
outcome = scroll_into_view([page], field, room: Insets { top: 24, bottom: 16 })
```

An area can have `room` of its own too, such as a carousel that always lets the next card peek in. On
each side it uses the larger of its own and the request's. The sides are those of the screen, whatever
the area's direction.

Room is the gap between an area's *part* of the target, which is what the inner areas show of it, and
the edge of its *opening*, which is what's uncovered and could be scrolled into view. Every area tries
to leave it, even if those inside had none to give, so the page lifts a one-line text box clear of the
keyboard. Room adds nothing to a scrolling range, and isn't a cover: a target that lies in it is
visible, and the reported visibility is of the target alone.

An area's spare space is its opening's length less its part's. If nothing is spare, it ignores room. If
the two sides together ask for more than is spare, they share it equally, and an odd unit goes to the
side where the area starts. A side never gets more than it asked for, and what it leaves goes to the
other.

On each axis, an area then decides in this order:
1. With `:nearest`, it stays if it already shows as much of its part as it can, or at least the length
   of the shortest opening outside it, however little room there is.
2. Otherwise it shows as much as it can, on a snap point that it heeds if one shows as much. Lack of
   room never rules out a snap point.
3. Of the offsets left, it keeps those that fall short of the room by the least, after any sharing, with
   both sides added.
4. Of those, it takes the closest to what the alignment asks for without room. So `:center` leaves the
   middle only as far as the room requires.

## Holding an area still
Set `is_held_x`, `is_held_y` or both on an area that shouldn't be scrolled, such as the page behind a
dialog.

```stet
outcome = scroll_into_view([dialog, Area { ..page, is_held_y: true }], field, vertical: :center)
```

Along a held axis, alignment, snap points and room don't apply to the area. It stays where it is, even
if that leaves the target out of sight, though an offset that's out of range is still pulled in.

Its frame and covers still cut the target off. The areas inside it scroll to put the target where it
shows, and those around it scroll to the part that it shows. If it shows none, those around it stay
where they are on that axis, and so does an area that it keeps wholly out of sight. `with_offsets` keeps
the holds, and `visibility` pays no heed to them.

## What's proved
These are true of the public calls, for every chain of areas and with any room and holds. The first
three are in intoview.stet, and the rest are in proved.stet.

### Of the whole chain
- `scroll_into_view` always returns, and never panics.
- Every new offset is within its area's range.
- `with_offsets` changes nothing but the offsets, so a hold is still there afterward.
- An area doesn't move along an axis that's held.
- Holding areas on one axis changes no offset on the other.
- With `:nearest` on both axes, a target that's already fully visible moves nothing. With `:nearest` on
  one, a target that's in view along that axis moves nothing along it, whatever the other axis does.
- With `:nearest` on an axis where some length of the target is in view, either nothing moves along it,
  or more of the target ends up in view along it. So nothing moves if no offsets that are in range and
  keep the holds would show more.
- Once the new offsets are applied, the same request gives them again, in any alignment.
- No other offsets that are in range and keep the holds would show a wider or a taller part of the
  target. So no snap point hides a target that could be shown.
- Room makes no difference to how wide and how tall a part of the target ends up visible.
- With `:start` or `:end`, that edge of the target ends up in view along the axis, if any offsets that are
  in range and keep the holds would put it there. The edge is the target's first or last unit, going by
  the innermost area's direction, and a caret is its own edge.
- With `:start` or `:end` on an axis where the target has some size, that axis's snap points make no
  difference to which piece of it ends up visible.
- A piece of the target is reported as visible exactly when every area draws it clear of its covers.
  For a caret, which has no width or no height, they have to draw the unit on one side of it.

### Of each area
These rules are for one area, on an axis where it isn't held. They use four words, which meaning.stet
defines without any of the package's code.

| Word | What it means |
|-|-|
| *opening* | What's uncovered in the area, and could be scrolled into view by the outer areas without moving a held one. |
| *part* | What the inner areas show of the target through their openings. For a caret on the edge of one, it's the unit just inside that edge. |
| *heeds* | An area heeds all of its snap points, unless its part is longer than its opening. Then `:nearest` still heeds all, `:start` and `:end` heed none, and `:center` heeds those that leave the exact middle of the part in the opening, or on its very edge. |
| *shortfall* | How much of the room an offset fails to leave, after any sharing, with both sides added. With no room, it's 0. |

An area with no part or no opening stays where it is. With `:nearest`, so does one whose opening already
shows at least as much of its part as the length of the shortest opening among the areas outside it,
held or not. Any other narrows down the offsets in its range by these steps, which leave just one:
1. It keeps those that show the most of its part in its opening. If none shows any, it goes as near as
   it can.
2. With `:nearest`, it stays where it is if that's one of them, and the later steps don't apply.
3. If any of them are snap points that it heeds, it keeps just those.
4. It keeps those with the least shortfall.
5. It takes the closest to what the alignment asks for without room, and the lower one of a tie.
   `:nearest` asks for the offset that the area has, and a center between two offsets is rounded down.
   `:start` and `:end` go by the area's own direction, or by the innermost area's if its part is longer
   than its opening.

Three more rules hold, unless `:nearest` leaves the area where it is. In the last two, *another way*
means any offsets in range that show the whole target along the axis, keep the holds, and leave the
inner areas where they landed.
- If an offset in range would leave all the room on both sides, the area leaves all of it, or else
  lands on a snap point. On each side, the room is the larger of its own and the request's.
- If another way puts the area on a snap point, then it lands on one too.
- Another way can't move the area less than `:nearest` does, or bring the target closer to the area's
  edge than `:start` or `:end` does, unless it gives up snapping or has a greater shortfall there.

### Where the proofs stop
- An overscrolled area does move, even if it's held or the target is visible. It's first pulled to the
  nearer end of its range, which may be no snap point. The rule that a visible target moves nothing
  supposes that no area was overscrolled. The other rules count movement from that end, and go by what
  shows there.
- Snapping, room and least movement are proved area by area, from the inside out. Other offsets may
  move less in total, or let more areas snap, and an outer area may cut off the room that an inner one
  left.
- When `:nearest` does show more, it may move much farther than that took. Inside a page whose opening
  is 304, a panel that shows 303 of an article scrolls until the article fills the panel, or on to a
  distant snap point, though one unit would have done.
- `:center` is only proved area by area too, so an outer area may cut off the middle of a long target.

## What's only tested
That by default both alignments are `:nearest`, all room is 0 and nothing is held, that a chain of
200,000 areas or a million snap points is handled within a test's time limit, and the demo. Nothing is
proved about time or memory.

The tests also check the proved rules another way, with worked examples and against a search of every
offset in small random chains. That search checks the exact offsets of up to four areas.

## What's checked at run time
`with_offsets` panics if it's given the wrong number of offsets, and so does building a value that's
out of range, such as a negative size or negative room.
