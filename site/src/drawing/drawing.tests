import ./figures { through }

test "any line reads back from its file" (saved: Line) {
  text = json.encode(Drawing { lines: [saved] })
  expect json.try_decode<Drawing>(text)?.lines == some([saved])
}

test "a file that's damaged, or far too large, is refused" {
  good = json.encode(Drawing { lines: [through([(0, 0), (1000, 0)])] })
  expect Drawing.from_file(good).lines.size == 1
  expect Drawing.from_file("\{}") fails :unreadable
  expect Drawing.from_file(good.replace("1000", "99999")) fails :unreadable
  expect Drawing.from_file(good.replace(`"softness":0`, `"softness":101`)) fails :unreadable

  huge = json.encode(Drawing { lines: List.filled(1001, through([(0, 0), (1000, 0)])) })
  expect Drawing.from_file(huge) fails :too_large
}
