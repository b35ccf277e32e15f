const from = Point { x: 1.0, y: 1.0 }
const to = Point { x: 5.0, y: 1.0 }

// Beside the line, before its start, past its end, and from a line of no length.
expect Point { x: 2.0, y: 3.0 }.distance_to_line(from, to) == 2.0
expect Point { x: -2.0, y: 5.0 }.distance_to_line(from, to) == 5.0
expect Point { x: 8.0, y: -3.0 }.distance_to_line(from, to) == 5.0
expect to.distance_to_line(from, from) == 4.0
