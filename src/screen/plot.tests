fn drawn(points: [Point]) -> Text {
  var chart = Plot(), frame = Frame.new((6, 1))
  chart.trace_line(points, Style {})
  chart.draw(edit frame, 0, 0)
  frame.text().trim()
}

expect drawn([]) == "" and drawn([Point { x: 0, y: 0 }]) == "⠁"
expect drawn([Point { x: 0, y: 3 }, Point { x: 3, y: 0 }]) == "⡠⠊"
expect drawn([Point { x: 0, y: 0 }, Point { x: 5, y: 0, ink: :uncertain }]) == "⠁??"
expect drawn([Point { x: 0, y: 0, ink: :uncertain }, Point { x: 1, y: 1 }]) == "?"
