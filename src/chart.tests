// Draws levels from 0 to 8, each at its second, on one row that ends with the sixth minute.
fn drawn(levels: [(Int, Level)]) -> Text {
  var chart = Chart.new(), frame = Frame.new((6, 1))
  for (second, level) in levels { chart.add(Moment.from_seconds(second), level, false) }
  chart.draw(edit frame, Moment.from_seconds(330), 8)
  frame.text().trim_end()
}

test "each minute shows its last level, and a gap is blank" {
  expect drawn([(0, 8), (59, 2), (60, 4), (240, 0), (300, 99)]) == "▂▄  ▁█"
}

test "a clock that's set back draws over what came after" {
  expect drawn([(0, 1), (60, 2), (120, 3), (180, 4), (60, 8)]) == "▁█"
}
