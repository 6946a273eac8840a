fn line_of(text: Str) -> Line { lines_of(text)[0] }

test "comments and blank lines are left out, but are counted" {
  lines = lines_of("\u{feff}// title\r\n\r\n  dot\tred // note\r\n")
  expect lines == [Line { number: 3, keyword: "dot", rest: ["red"] }]
}

test "a line is read from left to right" {
  var line = line_of("dot 1,2 -3.5,0 width 4 50%")
  expect line.points() == [vec2(1.0, 2.0), vec2(-3.5, 0.0)]
  expect not line.accept("times") and line.accept("width")
  expect line.measure(:length) == 4.0
  expect line.finish() fails Mistake { message: "didn't expect '50%'", .. }
  expect line.whole(100, "%") == 50
  expect line.word("a color") fails Mistake { message: "expected a color, but the line ends", .. }
}

test "a number that's out of range, or isn't one, is refused" {
  var line = line_of("egg {each("0", "-1", "401", "nan", "inf", "1e999", "5%", "wide")}")
  expect line.measure(:length) fails Mistake { .. }
}
