# Reviews

## 2027-01-09, after joins were added (556e1ae)

Positions are in page units. Blue is (20, 53, 184), red is (215, 38, 61) and yellow is
(255, 210, 31). Lines are hard unless it says otherwise. Each bug was seen on the page, in Chromium.
The drags in bugs 2 and 3 depend on the window's size, which was 1280 by 800.

### Bugs, worst first

**1. The sky's color shows in the ground, at a join.** On a blank page, with red on the pen's left
and blue on its right, drag from (606, 400) to (-10, 400), and from (1210, 400) to (594, 400). That's
a horizon in two strokes that overlap by 12, and the ground is exactly red. Now draw a pole that's
blue on both sides, from (600, 200) down to (600, 400).

- Right: the ground stays exactly red, as it does if the horizon is one line. Nothing blue faces it,
  and the horizon has no gap. SPEC.md says that color never leaks across a hard line, the ticket that
  no paint passes through a join, and README.md that a bridge "holds paint too".
- Seen: a blue stain spreads through the ground. (600, 405) is (85, 59, 117), and (600, 450) is
  (191, 40, 68).
- The stain is the same if, in place of the pole, a ball rests on the horizon (a loop of radius 50
  round (606, 350), blue outside), or a line of softness 10, blue above and red below, lies along it
  from (500, 400) to (700, 400).

**2. Two strokes that join can still cross or stick out, with no other line near.** In both cases the
back layer is blue all over, and the front one's lines are Clear on the left and yellow on the right.

- A heart of two lines with smooth points. One goes through (597, 324), (657, 242), (758, 282),
  (728, 420) and (597, 594). The other goes through (597, 601), (472, 420), (442, 282), (543, 242) and
  (602, 318). The ends at the dip are 8 apart.
  - Right: it's yellow inside. It is, exactly, if both of those ends are put at (599, 321).
  - Seen: the upper half is green. (600, 340) is (104, 187, 90), and (600, 450) is (223, 209, 39).
- A square whose last stroke ends in a flick. Drag from (800, 204) to (800, 596), from (796, 600) to
  (404, 600), and from (400, 596) to (400, 204). Then drag from (400, 200) to (800, 200), and on to
  (800, 192) before letting go.
  - Right: (820, 180) is exactly blue, as it is with no flick.
  - Seen: the corner glows green outside, and (820, 180) is (47, 104, 142). Flicks to (794, 196) and
    (796, 194) do the same.

The ticket says that joined lines are painted "as though they met exactly", "with neither sticking
out", and that glow is what it was filed about. README.md admits that an overshoot can still show,
but the ticket makes no such exception.

**3. A straight stroke that slips back a little grows by some 90 units at each end.** With Draw, drag
from (200, 400) to (1000, 400), and back to (990, 400) before letting go.

- Right: the line stays within a few units of where the pointer went, as it does if the slip is 9.
- Seen: it reaches x = 1091, and sticks out as far before its start. Both extra stretches are
  painted, in the right color on both sides. Slips of 11 to 13 do the same.
- It can slant, too. Drag with Shift from (200, 600) to (900, 250), let go of Shift, and slip to
  (891, 254). The line reaches x = 981. Strokes with a hand's wobble along them didn't do it.

### For the owner to decide

README.md names or implies each of these, and each could spoil a painting.

- **A soft line can stop a corner from closing cleanly.** Take the ticket's case 2, and add a line of
  softness 20 that's Clear on both sides, from (804, 150) to (804, 250). The overshoot then sticks
  out, and (820, 180) goes from blue to (37, 85, 155). Should a soft line be able to stop a bend?
- **A line outside a shape can open it.** Take case 1, and add a line that's Clear on both sides, from
  (806, 194) to (900, 100). That's a third end, so (790, 208), inside, is (241, 210, 34). For the same
  reason, a stroke of 10 units that's drawn to patch a gap of 14 joins neither side.
- **A line that's a unit out of true stains a whole loop.** A red line from (300, 200) to (900, 201),
  along the top of a yellow loop from (400, 200) to (800, 600), makes its middle (244, 157, 38).
- **Joins are slow for very long lines that run side by side.** Take a zigzag of 100 points, each
  sweep 1,000 wide and 6 lower, and a copy that's moved by (3, 3). Its pieces took 1.5 s in a native
  build, and each draft needs them. Moved by (30, 30), so that no ends join, they took 5 ms.

### What else was tried

- In a native build of the same code, some 13,000 outlines of two to eight strokes that miss their
  corners. Polygons, spikes, lenses, crescents, circles and clouds held their paint wherever their
  ends joined. Some hearts, teardrops and strokes with a flick didn't, though most of those also fail
  if their ends meet exactly.
- 12,000 pairs of ends, most with loops, walls or soft lines close by, against the same lines with no
  joins. Strokes that overlap exactly, at 208 slants and lengths, held their paint when alone.
- Up to 2,000 ends in one place, and 800 copies of one line. Each took under 0.1 s to cut into pieces.
- On the page: full storage (it says so), replacing a painting from a second tab and getting it back
  after a reload, opening it twice, and 150 random steps. Nothing was lost, and nothing panicked.
