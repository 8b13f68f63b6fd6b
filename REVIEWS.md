# Reviews

## 2027-01-09, after joins were added (556e1ae)

Positions are in page units. Blue is (20, 53, 184), red is (215, 38, 61) and yellow is
(255, 210, 31). Lines are hard unless it says otherwise. Each bug was seen on the page, in Chromium.
The drags in bugs 2 and 3 depend on the window's size, which was 1280 by 800.

### Bugs, worst first

**1. The sky's color shows in the ground, at a join.** On a blank page, with red on the pen's left
and blue on its right, drag from (606, 400) to (-10, 400), and from (1210, 400) to (594, 400). That's
a horizon in two strokes that overlap by 12, and the ground is exactly red. Now draw a pole that's
blue on both sides, from (600, 200) down to (600, 400).

- Right: the ground stays exactly red, as it does if the horizon is one line. Nothing blue faces it,
  and the horizon has no gap. SPEC.md says that color never leaks across a hard line, the ticket that
  no paint passes through a join, and README.md that a bridge "holds paint too".
- Seen: a blue stain spreads through the ground. (600, 405) is (85, 59, 117), and (600, 450) is
  (191, 40, 68).
- The stain is the same if, in place of the pole, a ball rests on the horizon (a loop of radius 50
  round (606, 350), blue outside), or a line of softness 10, blue above and red below, lies along it
  from (500, 400) to (700, 400).

**2. Two strokes that join can still cross or stick out, with no other line near.** In both cases the
back layer is blue all over, and the front one's lines are Clear on the left and yellow on the right.

- A heart of two lines with smooth points. One goes through (597, 324), (657, 242), (758, 282),
  (728, 420) and (597, 594). The other goes through (597, 601), (472, 420), (442, 282), (543, 242) and
  (602, 318). The ends at the dip are 8 apart.
  - Right: it's yellow inside. It is, exactly, if both of those ends are put at (599, 321).
  - Seen: the upper half is green. (600, 340) is (104, 187, 90), and (600, 450) is (223, 209, 39).
- A square whose last stroke ends in a flick. Drag from (800, 204) to (800, 596), from (796, 600) to
  (404, 600), and from (400, 596) to (400, 204). Then drag from (400, 200) to (800, 200), and on to
  (800, 192) before letting go.
  - Right: (820, 180) is exactly blue, as it is with no flick.
  - Seen: the corner glows green outside, and (820, 180) is (47, 104, 142). Flicks to (794, 196) and
    (796, 194) do the same.

The ticket says that joined lines are painted "as though they met exactly", "with neither sticking
out", and that glow is what it was filed about. README.md admits that an overshoot can still show,
but the ticket makes no such exception.

**3. A straight stroke that slips back a little grows by some 90 units at each end.** With Draw, drag
from (200, 400) to (1000, 400), and back to (990, 400) before letting go.

- Right: the line stays within a few units of where the pointer went, as it does if the slip is 9.
- Seen: it reaches x = 1091, and sticks out as far before its start. Both extra stretches are
  painted, in the right color on both sides. Slips of 11 to 13 do the same.
- It can slant, too. Drag with Shift from (200, 600) to (900, 250), let go of Shift, and slip to
  (891, 254). The line reaches x = 981. Strokes with a hand's wobble along them didn't do it.

### For the owner to decide

README.md names or implies each of these, and each could spoil a painting.

- **A soft line can stop a corner from closing cleanly.** Take the ticket's case 2, and add a line of
  softness 20 that's Clear on both sides, from (804, 150) to (804, 250). The overshoot then sticks
  out, and (820, 180) goes from blue to (37, 85, 155). Should a soft line be able to stop a bend?
- **A line outside a shape can open it.** Take case 1, and add a line that's Clear on both sides, from
  (806, 194) to (900, 100). That's a third end, so (790, 208), inside, is (241, 210, 34). For the same
  reason, a stroke of 10 units that's drawn to patch a gap of 14 joins neither side.
- **A line that's a unit out of true stains a whole loop.** A red line from (300, 200) to (900, 201),
  along the top of a yellow loop from (400, 200) to (800, 600), makes its middle (244, 157, 38).
- **Joins are slow for very long lines that run side by side.** Take a zigzag of 100 points, each
  sweep 1,000 wide and 6 lower, and a copy that's moved by (3, 3). Its pieces took 1.5 s in a native
  build, and each draft needs them. Moved by (30, 30), so that no ends join, they took 5 ms.

### What else was tried

- In a native build of the same code, some 13,000 outlines of two to eight strokes that miss their
  corners. Polygons, spikes, lenses, crescents, circles and clouds held their paint wherever their
  ends joined. Some hearts, teardrops and strokes with a flick didn't, though most of those also fail
  if their ends meet exactly.
- 12,000 pairs of ends, most with loops, walls or soft lines close by, against the same lines with no
  joins. Strokes that overlap exactly, at 208 slants and lengths, held their paint when alone.
- Up to 2,000 ends in one place, and 800 copies of one line. Each took under 0.1 s to cut into pieces.
- On the page: full storage (it says so), replacing a painting from a second tab and getting it back
  after a reload, opening it twice, and 150 random steps. Nothing was lost, and nothing panicked.

## 2027-01-09, a second look, at the tools (176a449)

The review above was mostly about joins, so this one is about Draw, Adjust and Recolor. Its bugs are
numbered on from those. Each was seen on the released page, in Chromium, in a window of 1280 by 800.
The units and colors are as above.

### Bugs, worst first

**4. A stroke that runs a little past its start, at a tip, tints the page and can get over 200
points.** Make the back layer blue all over, add a layer, and make the pen Clear on its left and
yellow on its right. In one stroke, drag from (600, 200) through (750, 600) and (450, 600) to
(614, 200).

- Right: a triangle with a few points, and blue all round it. That's what it is if the stroke ends at
  (600, 200). README.md says that a stroke that ends near its start closes, and a circle's overshoot
  is trimmed. It admits that a loop's sides can fail to stay apart, but only in a shape that's some
  3 pixels wide. This one is 300 units wide.
- Seen: the tip glows green. (600, 170) is (89, 173, 100), and even (300, 100) is (39, 88, 153).
- The loop also has 219 points, which cover its outline. So once it's selected, a drag from
  (600, 600) to (600, 700) pulls one point out into a twist. It moves the whole of the good triangle.
- A narrower triangle, through (700, 600) and (500, 600), gets 194 points if it ends at (609, 202). If
  it ends at (610, 200) it has only 6, but still glows. The stroke does cross itself at the tip, so an
  owner might allow the glow, but hardly the points.

**5. Beside a side that two lines share, Recolor colors a bank that's hidden there.** Take a loop from
(300, 300) to (600, 500) that's yellow inside, and then one from (600, 300) to (900, 500) that's red
inside. Both are clockwise rectangles, and white outside. With a blue brush and **The whole side**,
click at (610, 400), inside the red one.

- Right: the red rectangle turns blue, and the page stays white. README.md says that a click colors a
  line "at that place, on that side", and that it's the inner bank that shows at a shared side. That
  is what happens if the two loops are listed the other way round.
- Seen: the rectangle stays red, and the page outside turns blue. (100, 100) goes from white to
  (32, 67, 190). With **One spot**, (610, 400) stays red, and (600, 290) becomes (169, 198, 236).
- A house on a horizon does it too. Take a line from (0, 500) to (1200, 500), blue above, and then a
  loop from (400, 300) to (800, 500), yellow inside and blue outside. One spot of red at (600, 490)
  leaves the house yellow, and turns the sky at (380, 490) to (82, 59, 119).

**6. Just outside a joined corner, Recolor colors the inside of the shape.** Take the ticket's case 2,
whose square is painted with clean corners. With one spot of red, click at (830, 204), which is 30
units outside it.

- Right: the outside gets the red, and the square stays yellow, as it does for a loop.
- Seen: the outside stays blue, and (700, 210), inside, goes from yellow to (227, 82, 51).
- Ends that meet exactly can do it too. Take three lines with the same colors, from (500, 600) to
  (600, 200), on to (700, 600), and back. A click at (615, 190) makes (600, 300) orange, at
  (240, 135, 41).

**7. In a narrow shape, a color that's dragged along one side jumps to the opposite side.** Draw a
loop clockwise from (400, 300) to (800, 340), yellow inside. With Recolor, put a spot of red at
(600, 305). With Adjust, drag that color's handle from (600, 326) to (610, 326).

- Right: the red slides 10 units along the top, as it does if the loop is 100 high.
- Seen: it leaps to the bottom. (600, 302) goes from (218, 49, 58) to (252, 197, 33), and (600, 337)
  from (255, 207, 31) to (217, 45, 59). A loop that's 48 high does the same.

**8. A stroke with Shift isn't straight if it ends near the page's edge.** Hold Shift, and drag from
(100, 60) to (1100, 11).

- Right: one straight line that reaches the edge. README.md says both that such a stroke goes all the
  way to the edge, and that Shift keeps it straight.
- Seen: it has six points, sags near its end, and hooks up to (1100, 0). It's 14 units from straight.
  From (300, 600) to (1000, 11), it's 10 units off. One from (100, 10) to (1100, 10) has a hook at
  each end.

### For the owner to decide

- **A loop all round the page paints nothing.** It's a natural way to make a background. Draw through
  (-15, -15), (1215, -15), (1215, 815) and (-15, 815), and back to the start, and the page stays bare
  paper. README.md says so, but SPEC.md says that an area bordered by one color fills with it.
- **Duplicate takes a horizon off the page's edge.** The copy of a line from (0, 400) to (1200, 400)
  starts at (30, 370), and dragging it up keeps that gap. If it's blue above and red below, and is
  dragged up by 200, the sky at (10, 150) is (54, 59, 142). Should the edge hold a copy's ends?
- **Adding a point can bend a line far from that point.** Take a smooth line through (200, 600),
  (600, 200) and (1000, 600), and double-click at (317, 317). Its other half moves by 15 units.
- **A long scribble holds up the page when it's let go.** 150 sweeps of 1,000 units, in one stroke
  that closes, froze it for 5 s.

### What else was tried

None of this lost any work, or panicked.

- On the page, 20 random drawings kept the same bytes with their lines shuffled and an all-Clear layer
  in front, and a yellow loop among them stayed exactly yellow.
- Killing the browser a second after New and a stroke. Both paintings were there afterward. A tab that
  came back by Back, or from being frozen, took in the other tab's strokes before it saved its own.
- Files that were cut short, empty, deeply nested, out of range, from a later version, or had two
  layers with one number. Each was refused. One with a byte-order mark opened, as did lines of no
  length.
- Drawing, double-tapping and dragging by touch at a phone's size, keys after the focused button has
  gone, and a drag with 40 pauses, after which the picture was finished at once.
- In a native build, 129 spirals, hatchings and random drawings, with soft lines and Clear, against
  the solver with many more corrections. At every eighth pixel, the worst was 23 levels off, which is
  near what README.md says.
- In that build, 4,000 strokes. No oval crossed itself when it closed, and nor did any polygon that
  began in the middle of a side. Of 1,286 leaves and polygons that began at a tip, 71 did (bug 4).
