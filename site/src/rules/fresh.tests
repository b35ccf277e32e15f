import ./code { code_for }
import ./hat { ear, mouth }
import ./motion { path }
import ./parcel { unwrap }

test "a fresh hat hides its shelf's kinds of parts, meets the rack's standards and has an address" {
  set_time_limit(120s)
  (shelf, pivots, rods, bends) = each(
    (Shelf.broth, 0, 2, 0),
    (Shelf.bisque, 1, 1, 0),
    (Shelf.chowder, 1, 3, 0),
    (Shelf.gumbo, 2, 3, 0),
    (Shelf.pea_souper, 2, 4, 1),
  )
  var rng = random.stream(each(0..6), Int(shelf))
  parcel = fresh_hat(shelf, edit rng)
  (hidden, spots) = (parcel.puzzle.hidden, path(parcel.puzzle.hat.linkage))
  expect hidden.count(part => part is :pivot(_)) == pivots
  expect hidden.count(part => part is :rod(_)) == rods
    and hidden.count(part => part == :bend) == bends
  expect spots.any(spot => spot.distance(ear) < 0.3)
    and spots.all(spot => spot.distance(mouth) > 1.5)
  expect path(parcel.puzzle.start).count(spot => -4.5 < spot.x < 14.5 and 6.0 < spot.y < 19.0)
    == 360
  expect unwrap(code_for(parcel.serial)) == parcel and parcel.shelf() == shelf
}

// These are the generators that the rack was dealt from, so each begins by inventing that hat.
test "a fresh hat is never one of the twenty, even if that's the first to come up" {
  set_time_limit(120s)
  number = each(1..=20)
  var rng = random.stream(1, number), same_rng = random.stream(1, number)
  expect invent_hat(edit same_rng).linkage == deal(number).hat.linkage
  expect fresh_hat(:broth, edit rng).puzzle.hat.linkage != deal(number).hat.linkage
}

test "a hat that's been begun is passed over" {
  var rng = random.new(7), same_rng = random.new(7)
  (first, second) = (fresh_hat(:gumbo, edit same_rng), fresh_hat(:gumbo, edit same_rng))
  expect first != second and unplayed_hat(:gumbo, [1, first.serial], edit rng) == second
}
