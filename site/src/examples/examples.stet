// Paintings to start from.
import ../drawing/drawing { Drawing }
import ../drawing/line { Line }
import ./apple
import ./dunes
import ./fruit
import ./leaf
import ./shorthand { fade, flat, open }

pub table Example | title: Str {
  dunes           | "Dunes at dusk"
  apple           | "An apple, in layers"
  fruit           | "A pear and a plum"
  leaf            | "Dew on a leaf"
  silk            | "Silk"
  green           | "Blue meets yellow"
}

pub fn Example.drawing(self) -> Drawing {
  match self {
    :dunes => Drawing.of(dunes.lines)
    :apple => apple.painting
    :fruit => Drawing.of(fruit.lines)
    :leaf => Drawing.of(leaf.lines)
    :silk => Drawing.of(silk)
    :green => Drawing.of(green)
  }
}

const silk: List<Line> = [
  open(
    [(0, 250), (240, 150), (520, 190), (800, 90), (900, 0)],
    fade([0x1a1050, 0x3a1470, 0x7a1f7a]),
    fade([0x7ad9f0, 0xb9a8ff, 0xffb3d1]),
  ),
  open(
    [(0, 470), (260, 330), (560, 380), (900, 240), (1200, 90)],
    fade([0x10307a, 0x4a1a8a, 0xa81f66]),
    fade([0xb0f5ec, 0xffc2e6, 0xffd9a0]),
  ),
  open(
    [(0, 620), (300, 560), (600, 470), (900, 470), (1200, 330)],
    fade([0x146b9c, 0x7a2290, 0xe8434f]),
    fade([0xd6c8ff, 0xffb8c2, 0xfff0b0]),
  ),
  open(
    [(140, 800), (400, 650), (720, 660), (1000, 590), (1200, 600)],
    fade([0x3a1f94, 0xc22a6e, 0xf5702e]),
    fade([0xffc8f0, 0xffd2a0, 0xfff6cc]),
  ),
  open(
    [(420, 800), (800, 750), (1200, 720)],
    fade([0xe0609a, 0xd93a50, 0xf58a30]),
    fade([0xffb090, 0xffe6a0]),
  ),
]

const green: List<Line> = [
  open([(230, 0), (330, 260), (170, 540), (260, 800)], flat(0x1435b8), flat(0x101f5c)),
  open([(960, 0), (1040, 280), (880, 560), (980, 800)], flat(0xfff6d6), flat(0xffd21f)),
]
