// Which hat is being played: one of the rack's twenty, or one that came in an address.
import ./code { Serial }
import ./dealer { HatNumber, Puzzle, deal, hat_count }
import ./parcel { Parcel }

pub type Pick = rack(HatNumber) | parcel(Parcel)

// What a hat's game is saved under.
pub type HatId = Int where 1 <= it <= hat_count or Serial.of(it) is not none

pub fn Pick.id(self) -> HatId {
  claim (result <= 20) == (self is :rack(_))

  match self {
    :rack(number) => number
    :parcel(parcel) => parcel.serial
  }
}

pub fn Pick.puzzle(self) -> Puzzle {
  match self {
    :rack(number) => deal(number)
    :parcel(parcel) => parcel.puzzle
  }
}
