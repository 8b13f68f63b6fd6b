import ../drawing/line { Knot, Line }
import ./shorthand { cycle, fade, flat, open, placed, ring }

const table_top: List<Line> = [
  open([(0, 520), (344, 520)], fade([0x1b3944, 0x356570]), fade([0x9c8068, 0xbfa080]), softness: 3),
  open(
    [(708, 520), (1200, 520)],
    fade([0x14282f, 0x2b5560]),
    fade([0x5c4a44, 0xb89a7a]),
    softness: 3,
  ),
  open(
    [(0, 776), (1200, 776)],
    fade([0xf5e2c2, 0xd9bd98]),
    fade([0xf5e2c2, 0xd9bd98]),
    softness: 30,
  ),
]

// The outline's outer bank changes sharply where the wall meets the table.
const pear: List<Line> = [
  ring(
    [
      (540, 186), (596, 222), (628, 340), (708, 520), (660, 640), (526, 676), (392, 636),
      (344, 520), (384, 408), (456, 318), (484, 218),
    ],
    placed([
      (0, 0x2b5560), (29, 0x14282f), (30, 0x5c4a44), (47, 0x2a1e22), (58, 0x5c4638), (69, 0xbfa080),
      (70, 0x356570), (88, 0x3f747d),
    ]),
    cycle([0xb8b83a, 0x6b7a26, 0x6e5a20, 0x7a4a22, 0x9c6a26, 0xdcb83c, 0xf0dc5c, 0xdcd85a]),
  ),
  open([(440, 520), (448, 462), (480, 416)], flat(0xfff3a0), flat(0xfffbd6), softness: 24),
  open([(600, 410), (636, 510), (590, 600)], flat(0x8f3a1c), flat(0xdc6a28), softness: 60),
  Line {
    knots: [
      Knot { x: 540, y: 186, is_corner: true },
      Knot { x: 548, y: 140 },
      Knot { x: 580, y: 98, is_corner: true },
      Knot { x: 596, y: 112, is_corner: true },
      Knot { x: 562, y: 148 },
    ],
    is_loop: true,
    left: flat(0x2b5560),
    right: cycle([0x3d2414, 0xb07a42, 0x6b4222]),
  },
]

const plum: List<Line> = [
  ring(
    [(862, 548), (946, 626), (866, 706), (780, 628)],
    cycle([0x8a7260, 0x5c4a44, 0x2a1e22, 0x7a6254]),
    cycle([0x4a2466, 0x1f1038, 0x6b2a52, 0x7a45a0]),
  ),
  open([(816, 618), (824, 594), (846, 582)], flat(0xb99ae0), flat(0xe6d6fa), softness: 12),
]

pub const lines: List<Line> = table_top + pear + plum
