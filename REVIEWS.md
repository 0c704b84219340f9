# Reviews
The owner has settled questions 1 to 7 below. The rules changed for 1 and 6, and stay as they were for
the others. README.md and NOTES.md say what holds today.

## 2027-01-07, of 4993d3b
**No bug found.**

I tried the package from a separate program that imports it as README.md says:
- README.md's example, the demo, and cases from the ticket on holding.
- A million random chains of up to six areas, in four scales from single units to 2^46, with covers,
  snap points, room, holds and both directions. Each was built around offsets that show the whole
  target. It was always shown, and nearest moved nothing from those offsets.
- The same chains with a longer or misplaced target. The offsets stayed the same when I asked twice,
  swapped the axes, mirrored the layout, reordered and repeated the snap points, moved the request's
  room into the areas, or held every area where it had landed. Where the innermost area was held, the
  others treated it just like one that can't scroll.
- A million areas took 0.5 s, and ten million snap points 0.1 s, even when they all tied. Time grew in
  step with the input.
- The gaps that README.md and NOTES.md name. Those that the owner's tickets have settled aren't repeated.

### For the owner to decide
These follow the written rules, but could hurt a user. "The page" is 640 tall with content of 3000, and
has its top 56 and bottom 280 covered. Offsets are 0 unless given.

1. **Start and end can hide both ends of a long target, when two areas run in opposite directions.** A
   reversed chat list is 600 tall with content of 3000, and is at 700 in the page. A message is at 1000,
   and 1000 tall. Start gives 1000 and 644, and shows 1400 to 1704. End gives 1400 and 940, and shows
   1296 to 1600. Each area goes by its own direction, so no alignment shows either end, though other
   offsets would. Should the innermost area's direction pick the edge for a long target?
2. **A held area still jumps if it's overscrolled.** A list is 200 tall with content of 2000, and is held
   at -60 while a finger drags it. For a target at 1000 and 40 tall, it gives 0, and the target is
   hidden. That's the pull from under the reader's finger that a hold is meant to stop, but SPEC.md
   wants every offset in range. Should a hold win?
3. **The page scrolls for a target that a hold keeps hidden on the other axis.** In README.md's first
   example, hold the carousel across and use nearest. The page goes to 610, and the hit is still hidden.
   Should nothing move when none of the target can be shown?
4. **A caret at the start of a page leaves a pager on the page before.** A pager is 320 wide with content
   of 1600, and snaps at every 320. For a target at 960 with no width, nearest gives 640 and reports it
   as wholly visible, though the text after it is out of sight. With a width of 1, it gives 960.
   README.md warns of this. Should a caret prefer the unit after it?

## 2027-01-07, of a55895c
**No bug found.**

The review above compared the package's answers with each other, so I looked at these instead:
- Exact answers, against a slow model that I wrote in Python from the tickets and README.md, with sets
  of units and a search of every offset. In 500,000 random chains of up to eight areas, the offsets and
  the visibility before and after all matched. They had carets, overscroll, short content, targets
  outside the content, and every feature on both axes at once.
- 2,000 sessions of 50 requests, each starting from the last answer. In between, a keyboard came and
  went, content and frames changed size, and holds and directions changed. Every offset matched.
- Other builds of a caller: development, JavaScript and Wasm. Each gave the native build's answers on
  those chains, and on 300,000 more with numbers around 2^31, 2^32 and 2^53.
- `stet release` of a fresh clone, which passes. The package has no `export fn`, so a caller in another
  language needs a wrapper in Stet. README.md promises no more.

### For the owner to decide
These follow the written rules too, and add to the four above. "The page" is the same, and offsets are 0
unless given.

5. **Nearest can leave a field flush against the keyboard, though it had to scroll and room could be
   given.** A panel is 600 tall with content of 3000, and its offset is 720. It's at 2400 in the page. A
   hidden field is at 1000, and 40 tall, with 16 of room at the bottom. Nearest gives 720 and 2360, which
   leaves no room: the panel stays, and the page is at the end of its range. With the panel at 736, it
   would get all 16. Should an inner area move for room that the outer ones can't give?
6. **Nearest can lose a reader's place in a long target, and show no more of it.** A panel is 600 tall
   with content of 9000, snaps at 0 and 3000, and its offset is 999. It's at 700 in the page, whose offset
   is 645. An article is at 1000, and 4000 tall, and 1000 to 1304 of it already fills the page. Nearest
   sends the panel to 3000, and shows 3001 to 3305. It happens without snap points too: from 800 and
   844, the panel goes to 1000, and the heading is scrolled away. The owner has settled that an area
   measures what it shows by itself, but should nearest stay when no offsets would show more on screen?
7. **The page doesn't move at all for a text box that can't clear the keyboard.** For a target at 2900
   and 20 tall, the page goes to 2360, as near as it can. Describe the same field as a text box of that
   size with the target inside, and the page stays at 0 in every alignment. It's hidden either way, but
   only the first is in view once the keyboard closes. Should the page go as near as it can for both?
