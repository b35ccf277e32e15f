import ./samples { level_linkage }

const original = level_linkage(ground: 4, crank: 1, link: 4, rocker: 5)

expect average_gap([]) is none
expect average_gap(read_marks([0, 90], original.with_length(:handle, 8), original)) == 200
expect average_gap(read_marks([0, 90], original.with_length(:rocker, 1), original)) is none
expect guessed_path(read_marks([0, 90], original, original)) == []

const angles: List<Angle> = [10, 50, 100, 140, 190, 230, 280, 320]

test "the guessed path goes through each mark, and stays near the real one" {
  guess = guessed_path(read_marks(angles, original, original))
  expect guess.size == 360
  for angle in angles { expect guess[angle - 10] == spoon_at(original, angle) }

  // This path has a sharp corner between 50 and 100 degrees, which the marks can't show.
  for step, spot in guess { expect spot.distance(spoon_at(original, step + 10)) < 0.11 }
}

test "marks on a circle give that circle" {
  round = level_linkage(ground: 0, crank: 3, link: 4, rocker: 5)
  for step, spot in guessed_path(read_marks(angles, round, round)) {
    expect spot.distance(spoon_at(round, step + 10)) < 0.02
  }
}
