// Paintings from before there were layers have to look exactly as they did.
import crc
import ../drawing/line { Line }
import ../examples/examples { Example }
import ../testing/colors { white }
import ../testing/figures { circle, through }
import ../testing/pictures { picture_of }
import ./color { rgb }
import ./grid { draft_grid, finished_grid }

// Only their outer colors tell these rings apart, and those sort the other way round as paints.
const twins: List<Line> = [
  circle(600, 400, 275, inside: rgb(0xffd91f), outside: rgb(0x808080)),
  circle(600, 400, 275, inside: rgb(0xffd91f), outside: rgb(0x808000)),
  Line { ..through([(0, 100), (1200, 333)], white, rgb(0x1f4fd1)), softness: 20 },
]

// The checksums are of the draft and the finished picture, as the page painted them then.
const paintings: List<(List<Line>, u32, u32)> = [
  (Example.dunes.drawing().layers[0].lines, 872944496, 3593773020),
  (Example.fruit.drawing().layers[0].lines, 3325646348, 3774219526),
  (Example.leaf.drawing().layers[0].lines, 3084831436, 4042452015),
  (Example.silk.drawing().layers[0].lines, 3864929114, 1896844605),
  (Example.green.drawing().layers[0].lines, 1294388803, 2596250346),
  (twins, 1223839677, 693954350),
  ([], 926821212, 342756921),
]

test "a painting with no Clear has the same bytes as ever" {
  set_time_limit(3m)
  (lines, draft, finished) = paintings[each(0..paintings.size)]
  expect [draft_grid, finished_grid].map(grid => crc.crc32(0, picture_of(lines, grid).bytes))
    == [draft, finished]
}
