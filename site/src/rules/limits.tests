test "a spot on an edge is within a hat's limits, but isn't in sight" {
  for (x, y) in [(-1.0, 0.0), (11.0, 0.0), (0.0, -1.1), (0.0, 7.6)] {
    expect rod_limits.has(Point { x, y })
  }

  for (x, y) in [(-4.5, 9.0), (14.5, 9.0), (0.0, 6.0), (0.0, 19.0)] {
    expect not sight_limits.surrounds(Point { x, y })
  }

  for (x, y) in [(-4.49, 6.01), (14.49, 18.99)] { expect sight_limits.surrounds(Point { x, y }) }
}
