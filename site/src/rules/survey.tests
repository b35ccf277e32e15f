import ./samples { level_linkage }

const hidden = level_linkage(ground: 4, crank: 1, link: 4, rocker: 5)

expect average_gap([]) is none
expect average_gap(read_marks([0, 90], hidden.with_length(:handle, 8), hidden)) == 200
expect average_gap(read_marks([0, 90], hidden.with_length(:rocker, 1), hidden)) is none
expect guessed_path(read_marks([0, 90], hidden, hidden)) == []

const angles: List<Angle> = [10, 50, 100, 140, 190, 230, 280, 320]

test "the guessed path goes through each mark, and stays near the real one" {
  guess = guessed_path(read_marks(angles, hidden, hidden))
  expect guess.size == 360
  for angle in angles { expect guess[angle - 10] == spoon_at(hidden, angle) }

  // This path has a sharp corner between 50 and 100 degrees, which the marks can't show.
  for step, spot in guess { expect spot.distance(spoon_at(hidden, step + 10)) < 0.11 }
}

test "marks on a circle give that circle" {
  round = level_linkage(ground: 0, crank: 3, link: 4, rocker: 5)
  for step, spot in guessed_path(read_marks(angles, round, round)) {
    expect spot.distance(spoon_at(round, step + 10)) < 0.02
  }
}
