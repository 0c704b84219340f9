# intoview

This package works out how each of several nested scrolling areas should move to reveal a rectangle,
such as a search hit in a carousel in a page. It allows for toolbars and keyboards, snap points and
reversed directions. It only computes the new offsets, and you apply them.

## Calling it
Add it to a program with `stet add PATH/TO/THIS/FOLDER ui/intoview`.

```stet
import ui/intoview { Area, Extent, Insets, Rect, scroll_into_view }

fn main() {
  carousel = Area {
    frame: Rect { x: 20, y: 900, width: 320, height: 120 },  // Where it is in the page's content.
    content: Extent { width: 1600, height: 120 },
    snaps_x: [0, 320, 640, 960, 1280],
  }

  page = Area {
    frame: Rect { width: 360, height: 640 },
    content: Extent { width: 360, height: 3000 },
    covered: Insets { top: 56, bottom: 280 },  // A toolbar and the keyboard.
  }

  hit = Rect { x: 700, y: 40, width: 100, height: 30 }  // In the carousel's content.
  outcome = scroll_into_view([carousel, page], hit, vertical: :center)

  for offset in outcome.offsets { Console.print("{offset.x}, {offset.y}") }
  match outcome.visibility {
    :whole => Console.print("all of it shows")
    :partial(piece) => Console.print("{piece.width} by {piece.height} of it shows")
    :hidden => Console.print("none of it shows")
  }
}
```

That prints the carousel's new offset, the page's, and what can then be seen:

```
640, 0
0, 747
all of it shows
```

demo/main.stet is a longer example, with three areas and a right-to-left carousel.

| Call | What it returns |
|-|-|
| `scroll_into_view(areas, target, horizontal, vertical, room)` | Each area's new offset, and how much of the target is then visible. Both alignments default to `:nearest`, and the room to 0. |
| `visibility(areas, target)` | How much of the target is visible now. |
| `with_offsets(areas, offsets)` | The areas after scrolling. It needs one offset for each. |

| Alignment | Where it puts the target, in what's uncovered of each area |
|-|-|
| `:nearest` | It moves as little as it can to show all of the target, or to fill the area with one that's too large. |
| `:start`, `:end` | It puts the target against the edge that the area starts or ends at, if it fits. |
| `:center` | It puts the target in the middle. |

An area that scrolls usually takes the closest snap point that shows as much of the target, and rests
between snap points if there's none. "How each area lands" below has the exact rules.

**Ask again when a keyboard or another cover goes away.** If an area can't show any of the target, the
areas outside it stay where they are on that axis. So the target may still be out of sight once the
cover has gone.

## Describing a layout
- List the areas from the **innermost to the outermost**.
- The target is measured from the top left corner of the innermost area's content, and each `frame`
  from that of the next area's content. Scrolling changes neither, and nor does a reversed direction.
- An `offset` is how far an area is scrolled from its start. Its range is from 0 to the content's size
  less the frame's. With `is_reversed_x` or `is_reversed_y` the start is the right or the bottom, and
  offsets are still positive. (A browser's `scrollLeft` is negative there, so negate it.)
- `snaps_x` and `snaps_y` are offsets, in any order.
- `covered` says how far something reaches in from each edge. It doesn't add to the scrolling range,
  so to let the last row rise above a keyboard, include that padding in `content`.
- Numbers are whole, up to 2^53, and so are a rectangle's right and bottom edges. For fractions of a
  pixel, use a smaller unit, such as 1/64 pixel.
- A *caret* is a target with no width or no height. It's visible if the unit on one side of it is, so it
  counts as visible on the very edge of an area, such as the line between two pages. Give it the width
  that you draw it with, if all of that has to show.

## Leaving room
To keep a field's label and error message in sight, ask for room. Don't pad the target.

```stet
outcome = scroll_into_view([carousel, page], hit, room: Insets { top: 24, bottom: 16 })
```

An area can have `room` of its own too, such as a carousel that always lets the next card peek in. On
each side it uses the larger of its own and the request's. The sides are those of the screen, whatever
the area's direction.

Every area tries to leave the room, even if those inside had none to give, so the page lifts a one-line
text box clear of the keyboard. Room adds nothing to a scrolling range, and isn't a cover: a target that
lies in it is visible, and the reported visibility is of the target alone.

## Holding an area still
Set `is_held_x`, `is_held_y` or both on an area that shouldn't be scrolled, such as the page behind a
dialog.

```stet
outcome = scroll_into_view([carousel, Area { ..page, is_held_y: true }], hit)
```

Along a held axis, alignment, snap points and room don't apply to the area. It stays where it is, even
if that leaves the target out of sight, and its frame and covers still cut the target off. The areas
inside it scroll to put the target where it shows, and those around it scroll to what it shows.
`with_offsets` keeps the holds, and `visibility` pays no heed to them.

## How each area lands
The package works outward from the innermost area, on each axis separately. An area tries to show its
part in its opening:
- Its *opening* is what's uncovered of its frame, and could be scrolled into view by the outer areas
  without moving a held one. So a panel lifts the target above the keyboard of a page that can't scroll.
- Its *part* is what the inner areas show of the target through their openings. For a caret on the edge
  of one, it's the unit just inside that edge. A part is *long* if it's longer than the opening.

An area stays where it is if it's held, or has no part or no opening. Any other narrows down the offsets
in its range by these steps, which leave just one:

1. **Show the most.** It keeps the offsets that show the most of its part in its opening. If none shows
   any, it goes as near as it can, snap point or not.
2. **Stay.** With `:nearest`, it stays where it is if that's one of them, however little room there is.
   So that a reader keeps their place, it also stays if it already shows enough of its part to fill the
   shortest opening among the areas outside it, held or not. If it stays, the later steps don't apply.
3. **Snap.** If any of those offsets are snap points that it *heeds*, it keeps just those. It heeds them
   all, unless its part is long, since a snap point could then hide the place that you asked for. With a
   long part, `:nearest` still heeds all, `:start` and `:end` heed none, and `:center` heeds those that
   leave the exact middle of the part in the opening, or on its very edge.
4. **Leave room.** It keeps the offsets with the least *shortfall*, which is how much of the room they
   fail to leave between the part and the edges of the opening, after any sharing, with both sides
   added. So lack of room never rules out a snap point.
5. **Align.** It takes the closest to what the alignment asks for without room, and the lower one of a
   tie. `:nearest` asks for the offset that the area has, and a center between two offsets is rounded
   down. So `:center` leaves the middle only as far as a snap point or the room requires.

**Sharing room.** An area's spare space is its opening's length less its part's. If nothing is spare, it
ignores room. If the two sides together ask for more than is spare, they share it equally, and an odd
unit goes to the side where the area starts. A side never gets more than it asked for, and what it
leaves goes to the other.

**The ends of a long part.** Only one of them can show. So for a long part, `:start` means the side at
which the innermost area starts, even if that one is held or can't scroll, and `:end` means the other
side. In a chat list that starts at the bottom, `:start` shows a long message's last line and `:end` its
first, whichever way the page runs.

## Limits
- An overscrolled area does move, even if it's held or the target is visible. It's first pulled to the
  nearer end of its range, which may be no snap point, and it stays or scrolls from there.
- What a snap point shows is measured in its own area, and not on the screen. A panel that could show
  all 80 of a target passes over one that shows 60, even if the area around it can only show 50.
- An inner area doesn't give way so that an outer one can snap, move less or leave room. So other
  offsets may move less in total, a pager may be left between two pages, and `:nearest` may leave a
  field flush against the keyboard when the page is at the end of its range.
- An outer area may cut off the room that an inner one left. With `:center`, it may also cut off the
  middle of a long target, if the inner one snapped with that middle near its edge.
- When `:nearest` does show more, it may move much farther than that took. Inside a page whose opening
  is 304, a panel that shows 303 of an article scrolls until the article fills the panel, or on to a
  distant snap point, though one unit would have done.

## What's proved
These are true of the public calls, for every chain of areas and with any room and holds. The names in
parentheses lead to the exact claims. Apart from the first, they're in proved.stet, in this order, and
meaning.stet defines their terms without any of the package's code. *Allowed* offsets are those that are
in range and keep the holds.

### Of the whole chain
- **The calls are safe.** `scroll_into_view` always returns, never panics, and gives offsets that are in
  range. `with_offsets` changes nothing but the offsets. (Their own claims, in intoview.stet)
- **Visibility is true.** A piece of the target is reported as visible exactly when every area draws it
  clear of its covers. (`visibility_is_true`)
- **The most shows.** No allowed offsets would show a wider or a taller piece of the target, so no snap
  point or room costs any of it. (`no_offsets_show_more`, `room_hides_nothing`)
- **Nearest keeps your place.** With `:nearest` on an axis, nothing moves on it if the target is all in
  view along it. If some length of the target is, either nothing moves or more of it shows.
  (`visible_target_moves_nothing`, `nearest_leaves_its_axis_alone`, `nearest_only_moves_to_show_more`)
- **Asking again moves nothing,** in any alignment, once the new offsets have been applied.
  (`asking_twice_changes_nothing`)
- **Start and end show that edge** of the target along the axis, if any allowed offsets would. The edge
  is its first or last unit, going by the innermost area's direction, or a caret itself. If the target
  has some size on that axis, the snap points there make no difference to which piece of it shows.
  (`asked_edge_is_in_view`, `snaps_hide_no_edge`)
- **A held area stays,** and holding areas on one axis changes no offset on the other.
  (`held_area_stays`, `holds_leave_the_other_axis_alone`)

### Of each area
- **It lands by the five steps,** and they leave it no choice. (`each_area_shows_the_most`,
  `each_area_snaps`, `each_area_leaves_the_most_room`, `no_room_changes_no_rule`,
  `each_area_is_aligned`, `each_area_has_one_offset`)

Three more rules hold, unless `:nearest` leaves the area where it is. *Another way* means any allowed
offsets that show the whole target along the axis, and leave the inner areas where they landed.
- **It snaps** if another way puts it on a snap point. (`no_good_snap_is_missed`)
- **It leaves all the room** if an allowed offset would, or else lands on a snap point.
  (`no_room_is_withheld`)
- **It lands no worse than another way,** unless that gives up snapping or has a greater shortfall. So
  `:nearest` moves it no farther, and `:start` or `:end` brings the target as close to the area's edge.
  (`no_better_landing_is_missed`)

### Where the proofs stop
Snapping, room, centering and least movement are only proved area by area, which is why the limits above
can happen. The rule that a target that's all in view moves nothing supposes that no area was
overscrolled on that axis. The other rules count movement from where an area is pulled in to, and go by
what shows there. Nothing is proved about time or memory.

## What's only tested
It's only tested that by default both alignments are `:nearest`, all room is 0 and nothing is held. The
same goes for the demo, and for handling a chain of 200,000 areas or a million snap points within a
test's time limit.

The tests also check the proved rules another way, with worked examples and against a search of every
offset in small random chains. That search checks the exact offsets of up to four areas.

## What's checked at run time
`with_offsets` panics if it's given the wrong number of offsets, and so does building a value that's
out of range, such as a negative size or negative room.
