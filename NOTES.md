# Notes

## Open questions
None.

## Rules that must always hold
README.md defines *opening*, *part* and *shortfall*, and says which snap points an area *heeds*.

1. No area is ever scrolled past either end of its range.
2. Nearest moves nothing along an axis if I see all of the target along it, or see some of it and no
   offsets that keep my holds would show more. That's so however little room the target has, and
   whatever the other axis does. The one exception is an axis with an offset that's out of range.
3. Asking a second time moves nothing, with any room.
4. I get to see as much of the target, in width and in height, as any way of scrolling that keeps my
   holds would show. No toolbar or keyboard hides more than it must, and neither does taking a snap
   point, passing over one or asking for room.
5. What's reported as visible is just what I can see.
6. An area that scrolls to show the target lands on a snap point that it heeds, unless each of them
   would hide more of the target in that area, or it can't show any of it. Lack of room never rules out
   a snap point.
7. Of the offsets that the range and snap points allow, an area that scrolls keeps those with the least
   shortfall. Of those, start, center and end put the target as near to that place as they can, and
   nearest moves the area as little as it can. Start and end go by the area's own direction, or by the
   innermost area's if its part is longer than its opening.
8. When I ask for the start or the end of a target, going by the innermost area's direction, that edge
   is in view along the axis if any offsets that are in range and keep my holds would put it there.
   Even if none would, a snap point never leaves me farther from that edge than I'd be without it. That
   goes by which piece of the target I see. An outer area that all of its part fits in still snaps,
   which only moves that piece on the screen.
9. An area gives me all the room that I asked for whenever an offset in range would, unless it's held,
   it lands on a snap point or nearest leaves it alone. On each side, the room that I asked for is the
   larger of the area's own and the request's.
10. No target, alignment, snap point or room moves an area along an axis that I hold. So rules 6 and 7
    only apply to an area along an axis that isn't held.
11. Holding an area on one axis changes no offset on the other.

## Other rules
- A target that can't be shown across is still scrolled to vertically, and the other way round.
- An area's own room is for that area alone. The areas around it only use their own and the request's.
- An area's own room on one side can cut into the request's on the other. With 41 spare, a request for
  30 at the bottom gets it all. But if the area has 50 of its own at the top, the two sides share, and
  the bottom gets 20.
- A caret on the edge of an area is hidden if none of that area shows. A larger target that only touches
  the edge is always hidden.
- A snap point that's out of range stands for that end of the range.
- Snapping has no distance limit.
- With no areas, there's nothing to scroll, and the target is fully visible.
- `visibility` measures an overscrolled area where it is, without pulling it into range.
