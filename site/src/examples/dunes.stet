import ../drawing/line { Line }
import ./shorthand { cycle, fade, open, placed, ring }

const sky: List<Line> = [
  open([(0, 24), (1200, 24)], fade([0x171a45, 0x35286b]), fade([0x171a45, 0x35286b]), softness: 30),
  open(
    [(0, 250), (420, 215), (820, 130), (1200, 160)],
    fade([0x6b3580, 0xb84f88]),
    fade([0x8c3f84, 0xe8708a]),
    softness: 70,
  ),
  ring(
    [(840, 232), (898, 290), (840, 348), (782, 290)],
    cycle([0xffc890, 0xffe3a3]),
    cycle([0xfffdf0, 0xfff3c9]),
  ),
  open(
    [(0, 420), (190, 392), (430, 404), (700, 412), (990, 384), (1200, 408)],
    fade([0xd9667f, 0xf58d78, 0xffd58f, 0xffab76]),
    fade([0x7a3f7c, 0x9c4c80, 0xe0817b, 0xb85a7c]),
  ),
]

// Each dune is a shaded slope, a lit slope, and the crest that winds down between them.
const far_dune: List<Line> = [
  open([(0, 530), (170, 496), (330, 440)], fade([0xa85480, 0xb85c80]), fade([0x3d2563, 0x5a2d6b])),
  open(
    [(330, 440), (560, 500), (860, 522), (1200, 466)],
    fade([0xb05880, 0xf59f7c, 0xd9737a]),
    fade([0xffb070, 0xe87454, 0xb8485a, 0x8c3a62]),
  ),
  open(
    [(330, 440), (358, 490), (282, 552), (300, 612), (250, 668)],
    fade([0xffc080, 0xff9f5e, 0xe8744f]),
    fade([0x512a6b, 0x3a2260, 0x4f2863]),
  ),
]

const near_dune: List<Line> = [
  open(
    [(0, 640), (250, 668), (520, 626), (760, 548)],
    placed([(0, 0x5c3070), (32, 0x542a66), (33, 0xe8744f), (100, 0xd9624f)]),
    fade([0x2b1b52, 0x261850, 0x54285f]),
  ),
  open(
    [(760, 548), (980, 608), (1200, 630)],
    fade([0xd9624f, 0x9c3c5a]),
    fade([0xffd08a, 0xf58a4e]),
  ),
  open(
    [(760, 548), (790, 600), (672, 668), (684, 740), (640, 800)],
    fade([0xffd48f, 0xffa85c, 0xe0603c]),
    fade([0x4a2460, 0x2a1850, 0x1a1240]),
  ),
]

pub const lines: List<Line> = sky + far_dune + near_dune
