// Hats that are dealt at random, to the rack's standards.
import random { Rng }
import ./code { Design }
import ./dealer { Shelf, choose_hidden, deal, hat_count }
import ./draft { Draft }
import ./limits { turns_in_sight }
import ./milliner { invent_hat }
import ./parcel { Parcel, wrap }

const rack_linkages = List.filled_by(hat_count, index => deal(index + 1).hat.linkage)

pub fn fresh_hat(shelf: Shelf, edit rng: Rng) -> Parcel {
  claim result.shelf() == shelf and result.puzzle.start.turns_fully()
  claim not rack_linkages.has(result.puzzle.hat.linkage)

  loop {
    linkage = invent_hat(edit rng).linkage
    if rack_linkages.has(linkage) { continue }
    draft = Draft { linkage, hidden: choose_hidden(shelf, edit rng) }
    parcel = wrap(Design { draft, shelf }) else continue
    if turns_in_sight(parcel.puzzle.start) { return parcel }
  }
}

// There are only a few thousand linkages, so a hat that's been begun can come up again. It's passed
// over, but not forever, since someone could have begun them all.
const redeals = 20

pub fn unplayed_hat(shelf: Shelf, begun: [Int], edit rng: Rng) -> Parcel {
  var parcel = fresh_hat(shelf, edit rng)
  for _ in 0..redeals {
    if not begun.has(parcel.serial) { break }
    parcel = fresh_hat(shelf, edit rng)
  }

  parcel
}
