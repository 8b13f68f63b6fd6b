import ./figures { through }

test "any painting reads back from its file, however large it is" (line: Line) {
  saved = Drawing { lines: List.filled(each(1, 300), line) }
  expect Drawing.from_file(json.encode(saved)) == saved
}

test "a file that's damaged, or far too large, is refused" {
  good = json.encode(Drawing { lines: [through([(0, 0), (1000, 0)])] })
  expect Drawing.from_file(good).lines.size == 1
  expect Drawing.from_file("\{}") fails :unreadable
  expect Drawing.from_file(good.replace("1000", "99999")) fails :unreadable
  expect Drawing.from_file(good.replace(`"softness":0`, `"softness":101`)) fails :unreadable

  huge = json.encode(Drawing { lines: List.filled(1001, through([(0, 0), (1000, 0)])) })
  expect Drawing.from_file(huge) fails :too_large
}
