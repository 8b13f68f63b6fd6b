import ./figures { through }

test "any painting reads back from its file, however large it is" (line: Line) {
  saved = Drawing { lines: List.filled(each(1, 300), line) }
  expect Drawing.from_file(json.encode(saved)) == saved
}

test "a file that's damaged is refused" {
  good = json.encode(Drawing { lines: [through([(0, 0), (1000, 0)])] })
  expect Drawing.from_file(good)?.lines.size == 1
  expect Drawing.from_file("\{}") is none
  expect Drawing.from_file(good.replace("1000", "99999")) is none
  expect Drawing.from_file(good.replace(`"softness":0`, `"softness":101`)) is none
}

test "a painting is very large once its lines add up to over a million units" {
  stroke = through([(0, 0), (1000, 0)])
  expect not Drawing { lines: List.filled(1000, stroke) }.is_very_large()
  expect Drawing { lines: List.filled(1001, stroke) }.is_very_large()
}
