// Paintings that people have already made have to look exactly as they did.
import crc
import ../drawing/line { Line }
import ../examples/examples { Example }
import ../testing/colors { blue, red, white }
import ../testing/figures { circle, east_from, hatching, through, west_half }
import ../testing/pictures { stacked }
import ./color { rgb }
import ./grid { draft_grid, finished_grid }

// Only their outer colors tell these rings apart, and those sort the other way round as paints.
const twins: List<Line> = [
  circle(600, 400, 275, inside: rgb(0xffd91f), outside: rgb(0x808080)),
  circle(600, 400, 275, inside: rgb(0xffd91f), outside: rgb(0x808000)),
  Line { ..through([(0, 100), (1200, 333)], white, rgb(0x1f4fd1)), softness: 20 },
]

// Each has its layers, and the checksums of its draft and its finished picture.
const paintings: List<(List<List<Line>>, u32, u32)> = [
  (Example.dunes.drawing().showing(), 872944496, 3593773020),
  (Example.apple.drawing().showing(), 445199070, 3749503033),
  (Example.fruit.drawing().showing(), 3325646348, 3774219526),
  (Example.leaf.drawing().showing(), 3084831436, 4042452015),
  (Example.silk.drawing().showing(), 3864929114, 1896844605),
  (Example.green.drawing().showing(), 1294388803, 2596250346),
  ([twins], 1223839677, 693954350),
  ([[]], 926821212, 342756921),

  // These come close to joining.
  ([[west_half, east_from(607)]], 4265351115, 1784317744),
  ([[Line { ..west_half, softness: 10 }, east_from(606)]], 1019907959, 1561040058),
  ([[west_half, Line { ..east_from(606), softness: 10 }]], 1712227348, 34197838),
  ([[west_half], [east_from(606)]], 1391345119, 2559618592),
  ([[east_from(606)], [west_half]], 2622478993, 3036140986),
  ([hatching(10)], 2841855030, 3420136910),
  ([[400, 410].map(y => through([(0, y), (1200, y)], blue, red))], 836213595, 805792915),
]

test "a painting in which no ends join has the same bytes as ever" {
  set_time_limit(6m)
  (layers, draft, finished) = paintings[each(0..paintings.size)]
  expect [draft_grid, finished_grid].map(grid => crc.crc32(0, stacked(layers, grid).bytes))
    == [draft, finished]
}
