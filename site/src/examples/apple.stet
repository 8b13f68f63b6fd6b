import ../drawing/drawing { Drawing, Layer }
import ../drawing/line { Knot, Line }
import ./shorthand { cycle, fade, flat, clear_bank, open, ring }

// The table's edge goes right across, and passes behind the apple.
const room: List<Line> = [
  open([(0, 20), (1200, 20)], fade([0xb9dbe6, 0x5f93b5]), fade([0xb9dbe6, 0x5f93b5]), softness: 30),
  open([(0, 470), (1200, 470)], fade([0xeef3e4, 0x9fc2cc]), fade([0xd9ac72, 0xb07d4c])),
  open(
    [(0, 780), (1200, 780)],
    fade([0xffe6b8, 0xe6bc82]),
    fade([0xffe6b8, 0xe6bc82]),
    softness: 30,
  ),
]

// A soft loop that's dark inside and Clear outside darkens whatever is behind it.
const shadow: List<Line> = [
  Line {
    ..ring(
      [
        (440, 630), (480, 606), (680, 578), (880, 594), (910, 616), (870, 642), (660, 672),
        (480, 656),
      ],
      clear_bank,
      flat(0x3d2020),
    ),
    softness: 26,
  },
]

const apple: List<Line> = [
  ring(
    [
      (560, 286), (650, 252), (748, 320), (762, 470), (680, 626), (566, 652), (456, 630),
      (362, 470), (378, 322), (470, 254),
    ],
    clear_bank,
    cycle([0x8f1a24, 0xc4262e, 0x7a1020, 0x4a0c1c, 0x7a1c1c, 0xc9402e, 0xf0702a, 0xf58a4e]),
  ),
  open([(424, 410), (436, 356), (476, 322)], flat(0xff9a66), flat(0xffe9d6), softness: 20),
  open([(690, 400), (672, 500), (610, 570)], flat(0x8f1424), flat(0xd7263d), softness: 60),
]

// This stays just outside the apple, or its Clear would get in.
const stalk: List<Line> = [
  Line {
    knots: [
      Knot { x: 557, y: 285, is_corner: true },
      Knot { x: 552, y: 244 },
      Knot { x: 530, y: 186, is_corner: true },
      Knot { x: 550, y: 176, is_corner: true },
      Knot { x: 568, y: 240 },
      Knot { x: 564, y: 285, is_corner: true },
    ],
    is_loop: true,
    left: clear_bank,
    right: cycle([0x3d2414, 0xb07a42, 0x4a2c18]),
  },
  Line {
    knots: [
      Knot { x: 572, y: 232, is_corner: true },
      Knot { x: 626, y: 158 },
      Knot { x: 730, y: 146, is_corner: true },
      Knot { x: 672, y: 220 },
    ],
    is_loop: true,
    left: clear_bank,
    right: cycle([0x2f7a3c, 0xb5de6b, 0x5cab4a, 0x143d2b]),
  },
]

pub const painting = Drawing {
  layers: [
    Layer { number: 1, lines: room },
    Layer { number: 2, lines: shadow },
    Layer { number: 3, lines: apple + stalk },
  ],
}
