fn drawn(points: [Point]) -> Text {
  var chart = Plot(), frame = Frame.new((6, 1))
  chart.trace_line(points, Style {})
  chart.draw(edit frame, 0, 0)
  frame.text().trim()
}

expect drawn([]) == "" and drawn([Point { x: 0, y: 0 }]) == "⠁"
expect drawn([Point { x: 0, y: 3 }, Point { x: 3, y: 0 }]) == "⡠⠊"
expect drawn([Point { x: 0, y: 0 }, Point { x: 5, y: 0, ink: :uncertain }]) == "⠁??"
expect drawn([Point { x: 0, y: 0, ink: :uncertain }, Point { x: 1, y: 1 }]) == "?"

test "a point that's off the scale doesn't cover an uncertain one, or the stretch to it" {
  uncertain = Point { x: 0, y: 0, ink: :uncertain }
  expect drawn([uncertain, Point { x: 1, y: 1, ink: :off_scale }]) == "?"
  expect drawn([uncertain, Point { x: 4, y: 0, ink: :off_scale }]) == "??×"
}

test "every uncertain point of a line is a question mark" (places: List<(u8, u8, Ink)>) {
  points = places.map(((x, y, ink)) => Point { x: x % 12, y: y % 4, ink })
  glyphs = drawn([Point { x: 0, y: 0 }] + points).char_list()
  for point in points.filter(point => point.ink == :uncertain) {
    expect glyphs[point.x / dots_across] == '?'
  }
}
