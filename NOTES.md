# Notes

## Open questions
- **What if an offset is already out of range,** as it is during a rubber-band overscroll or after
  the content has shrunk? "Every offset stays within its range" and "a visible target moves nothing"
  can't both hold then. The range wins: the offset is pulled to the nearer end, and the work starts
  from there. In nearest mode it stays at that end if the target then shows, even if a snap point
  would show it too.
- **Does a snap point "hide" the target if it's an outer area that then can't show it?** We take it
  that it does. So an area counts as covered any part of itself that the areas around it could
  never scroll into view, such as the foot of a panel under the keyboard of a page that can't scroll.
- **What does a snap point have to show of a target that can't be shown whole?** We ask for as much
  as the area could show without snapping, though it may be a different part. That's measured in the
  area itself, and not on the screen. So if a panel could show all 80 of a target, it passes over a
  snap point that shows 60, even when the area around it only has room for 50. If only what ends up
  on the screen counts, it should snap there. Nearest mode likewise moves that panel to show all 80,
  though the screen shows 50 before and after.
- **With `:start`, may a snap point hide the start of a target that's too long to show?** We take it
  that it may, if the target still fills the area, and the same goes for `:center` and `:end`. So an
  article from 100 to 900, in a page that's 100 tall and snaps at 0 and 700, is shown from 700. The
  alternative is to pass that snap point over, and rest at 100.
- **Should an area keep to its snap points when it can't show any of the target,** as for a last row
  that stays under the keyboard? The spec only says when to pass one over for a target that could be
  shown. We scroll as near as we can, to the end of the range, even if that's no snap point. The
  alternative is the closest snap point, which may be far from the target.
- **Should an inner area give way, so that an outer one can snap or move less?** We take it that it
  shouldn't, since the spec works outward. Each area does its best with the inner ones where they
  landed. So a pager can be left between two pages, to lift a row above the keyboard, when the list
  inside it could have scrolled farther instead.

## Rules that must always hold
1. No area is ever scrolled past either end of its range.
2. In nearest mode, if I can already see all of the target, nothing moves.
3. Asking a second time moves nothing.
4. If some way of scrolling would show me the whole target, I get to see the whole target. No snap
   point, toolbar or keyboard hides it.
5. What's reported as visible is just what I can see.
6. An area that scrolls to show the target lands on a snap point, unless each of them would hide
   more of it in that area, or it can't show any of it.
7. Start, center and end put the target as near to that place as the range and snap points allow, and
   nearest moves each area as little as they allow.
8. Nearest on one axis leaves that axis alone if the target is in view along it, whatever the other
   axis does.

## Other rules
- The two axes are worked out separately. A target that can't be shown across is still scrolled to
  vertically, and the other way round.
- If an area can't show any of the target, the areas outside it stay where they are on that axis.
- An area that's all covered, or that can never be scrolled into view, stays where it is on that axis.
- A target with no width or height, such as a caret, is visible if the unit on one side of it is. So
  it's visible on the very edge of an area, but not if none of that area shows. A larger target that
  only touches the edge is hidden.
- If a caret lands on the edge of an area, the outer areas scroll to show the unit just inside that
  edge, and align that unit.
- A snap point that's out of range stands for that end of the range.
- Snapping has no distance limit. Of two snap points that are equally close, the lower offset wins.
- A center that falls between two offsets takes the lower one, and snap points are measured from that.
- With no areas, there's nothing to scroll, and the target is fully visible.
- `visibility` measures an overscrolled area where it is, without pulling it into range.
