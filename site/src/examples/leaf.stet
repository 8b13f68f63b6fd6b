import ../drawing/line { Line }
import ./shorthand { cycle, fade, flat, open, ring }

// There's no green on the upper half's banks. It's all mixed from blue and yellow.
const blade: List<Line> = [
  open(
    [(170, 640), (360, 300), (720, 150), (1080, 130)],
    fade([0x0c1630, 0x16264a, 0x24406b]),
    fade([0x0f3d8c, 0x1c5c9c, 0x2a6fa8]),
  ),
  open(
    [(170, 640), (460, 480), (780, 330), (1080, 130)],
    fade([0xd9b81f, 0xffe94d, 0xffe04d]),
    fade([0x0b2e2e, 0x0f4234, 0x1f6b3f]),
  ),
  open(
    [(170, 640), (520, 690), (900, 500), (1080, 130)],
    fade([0x2f8450, 0x8fcf52, 0xd6ec7a]),
    fade([0x060a1a, 0x060a1a, 0x16264a]),
  ),
]

const dewdrop: List<Line> = [
  ring(
    [(640, 468), (712, 528), (642, 594), (568, 534)],
    cycle([0x2f7a3c, 0x2a6b38, 0x123a24, 0x2f7a3c]),
    cycle([0x0b2e22, 0x7fcf6b, 0xf0ffc2, 0x2a7a48]),
  ),
  open([(600, 516), (612, 498), (632, 490)], flat(0xffffff), flat(0x8fd0a0), softness: 4),
]

pub const lines: List<Line> = blade + dewdrop
