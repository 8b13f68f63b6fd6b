import ../paint/color { rgb }
import ../testing/figures { layered, through }

test "any painting reads back from its file, however large it is" (line: Line, is_hidden: Bool) {
  many = Layer { number: 7, lines: List.filled(each(1, 300), line), is_hidden }
  saved = Drawing { layers: [many, Layer { number: 2 }] }
  expect Drawing.from_file(json.encode(saved)) == saved
}

test "a file from before there were layers opens as one layer" {
  file = """
    \{"lines":[\{"knots":[\{"x":0,"y":0,"is_corner":true},\{"x":1000,"y":0,"is_corner":true}],
    "is_loop":false,"left":\{"stops":[\{"along":5000,"color":\{"red":215,"green":38,"blue":61}}]},
    "right":\{"stops":[\{"along":5000,"color":\{"red":31,"green":79,"blue":209}}]},"softness":0}]}
    """
  saved = through([(0, 0), (1000, 0)], left: rgb(0xd7263d), right: rgb(0x1f4fd1))
  expect Drawing.from_file(file)?.layers == [Layer { number: 1, lines: [saved] }]
}

test "a file that's damaged is refused" {
  good = json.encode(Drawing.of([through([(0, 0), (1000, 0)])]))
  expect Drawing.from_file(good)?.line_count() == 1
  expect Drawing.from_file("\{}") is none
  expect Drawing.from_file(good.replace("1000", "99999")) is none
  expect Drawing.from_file(good.replace(`"softness":0`, `"softness":101`)) is none
  expect Drawing.from_file(good.replace(`"clearness":0`, `"clearness":4097`)) is none
}

fn file_of(numbers: [Int]) -> Text {
  layers = numbers.map(number => json.fill(`{"number": ?}`, number)).join(",")
  "\{\"stet_version\":2,\"layers\":[{layers}]}"
}

test "a file has one to eight layers, each with its own number" {
  expect Drawing.from_file(file_of([8, 1, 2, 3, 4, 5, 6, 7]))?.layers.size == 8
  expect Drawing.from_file(file_of([1, 2, 3, 4, 5, 6, 7, 8, each(8, 9)])) is none
  expect Drawing.from_file(file_of([])) is none and Drawing.from_file(file_of([2, 2])) is none
}

test "a painting is very large once its lines add up to over a million units" {
  stroke = through([(0, 0), (1000, 0)])
  expect not Drawing.of(List.filled(1000, stroke)).is_very_large()
  expect Drawing.of(List.filled(1001, stroke)).is_very_large()
  expect layered([List.filled(500, stroke), List.filled(501, stroke)]).is_very_large()
}
