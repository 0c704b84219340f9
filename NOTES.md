# Notes

## Open questions
None.

## Rules that must always hold
1. No area is ever scrolled past either end of its range.
2. In nearest mode, if I can already see all of the target, nothing moves, however little room it has.
3. Asking a second time moves nothing, with any room.
4. If some way of scrolling that keeps my holds would show me the whole target, I get to see the whole
   target. No snap point, toolbar or keyboard hides it.
5. What's reported as visible is just what I can see.
6. An area that scrolls to show the target lands on a snap point, unless each of them would hide
   more of it in that area, or it can't show any of it. There are two exceptions, both for an area
   whose part of the target is longer than its opening, as README.md uses those words. Start and end
   pay no heed to its snap points, and center only heeds those that leave the exact middle of the part
   in the opening, or on its very edge. Lack of room never rules out a snap point.
7. Of the offsets that the range and snap points allow, an area that scrolls keeps those that fall short
   of the room by the least. Of those, start, center and end put the target as near to that place as
   they can, and nearest moves the area as little as it can. Start and end go by the area's own
   direction, or by the innermost area's if its part is longer than its opening.
8. Nearest on one axis leaves that axis alone if the target is in view along it, whatever the other
   axis does.
9. When I ask for the start or the end of a target that's too long to show, a snap point never leaves
   me farther from that edge than I'd be without it. That goes by which piece of the target I see. An
   outer area that all of its part fits in still snaps, which only moves that piece on the screen.
10. Passing over a snap point never shows me less of a target.
11. Asking for room never shows me less of the target, in width or in height.
12. An area gives me all the room that I asked for whenever an offset in range would, unless it's held,
    it lands on a snap point or nearest leaves it alone. On each side, the room that I asked for is the
    larger of the area's own and the request's.
13. No target, alignment, snap point or room moves an area along an axis that I hold. So rules 6 and 7
    only apply to an area along an axis that isn't held.
14. Holding an area on one axis changes no offset on the other.
15. When I ask for the start or the end of a target, going by the innermost area's direction, that edge
    is in view along the axis if any offsets that are in range and keep my holds would put it there.
16. With nearest, if I see some of the target along an axis, and no offsets that keep my holds would
    show more along it, nothing moves on that axis, unless it's out of range.

## Other rules
- An offset that's out of range, as in a rubber-band overscroll, is first pulled to the nearer end,
  even if the target is visible. Nearest doesn't then snap it if the target shows. A held area is
  pulled in too, because of rule 1, and is held there.
- An area counts as covered any part of itself that the outer areas could never show, such as the foot
  of a panel under the keyboard of a page that can't scroll, or that's held.
- What a snap point shows is measured in its own area, and not on the screen. A panel that could show
  all 80 of a target passes over a snap point that shows 60, even if the area around it can only
  show 50. Nearest leaves that panel alone if it already shows 50, and otherwise moves it to show all 80.
- Center goes by each area's own part. A panel that's 100 tall may snap with the middle of a long target
  on its very edge. An area around it that's 50 tall then centers what the panel shows, and cuts that
  middle off.
- An area that can't show any of the target goes as near as it can, snap point or not.
- An inner area doesn't give way so that an outer one can snap or move less. So a pager can be left
  between two pages, when the list inside it could have scrolled farther instead.
- An inner area doesn't move for room that the outer ones can't give. So nearest can leave a field
  flush against the keyboard, when the page is at the end of its range.
- An area's own room is for that area alone. The areas around it only use their own and the request's.
- An area's own room on one side can cut into the request's on the other. With 41 spare, a request for
  30 at the bottom gets it all. But if the area has 50 of its own at the top, the two sides share, and
  the bottom gets 20.
- The two axes are worked out separately. A target that can't be shown across is still scrolled to
  vertically, and the other way round.
- If an area can't show any of the target, the areas outside it stay where they are on that axis.
- An area that's all covered, or that can never be scrolled into view, stays where it is on that axis.
  That includes one that a held area keeps out of sight.
- A target with no width or height, such as a caret, is visible if the unit on one side of it is. So
  it's visible on the very edge of an area, but not if none of that area shows. A larger target that
  only touches the edge is hidden.
- If a caret lands on the edge of an area, the outer areas scroll to show the unit just inside that
  edge, and align that unit.
- A snap point that's out of range stands for that end of the range.
- Snapping has no distance limit. Of two snap points that are equally close, the lower offset wins.
- A center that falls between two offsets takes the lower one, and snap points are measured from that.
- With no areas, there's nothing to scroll, and the target is fully visible.
- `visibility` measures an overscrolled area where it is, without pulling it into range.
