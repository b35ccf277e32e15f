// A hat that's wrapped up and ready to play, whether it was made in the workshop or dealt fresh.
import ./checks { inspect, is_sound }
import ./code { Design, Serial, code_for, serial_in }
import ./dealer { Puzzle, Shelf, is_fair_start }
import ./draft { Draft }
import ./hat { Hat }
import ./part { Part }
import ./repairs { gentlest_repair, is_gentlest }
import ./start { every_start_jams, start_for }

pub type Parcel { pub readonly serial: Serial, pub readonly puzzle: Puzzle }
  claim is_sound(Draft { linkage: @puzzle.hat.linkage, hidden: @puzzle.hidden })
  claim Design.of(@serial).draft == Draft { linkage: @puzzle.hat.linkage, hidden: @puzzle.hidden }
  claim is_fair_start(@puzzle.start, @puzzle.hat, @puzzle.hidden)
  claim @puzzle.start.turns_fully() or every_start_jams(@puzzle.hat, @puzzle.hidden)
  claim is_gentlest(@puzzle.hat.repair, @puzzle.hat.linkage)

// This is the only way to make a Parcel, and all that it has to go on is the serial.
fn Parcel.of(serial: Serial) -> Parcel? {
  claim (result is not none) == is_sound(Design.of(serial).draft)
  claim if result is some(parcel) { parcel.serial == serial }

  draft = Design.of(serial).draft
  if not inspect(draft).are_all_clear() { return none }
  hat = try Hat.of(draft.linkage, try gentlest_repair(draft.linkage))
  start = start_for(hat, draft.hidden, seed: serial)
  Parcel { serial, puzzle: Puzzle { hat, hidden: draft.hidden, start } }
}

pub fn wrap(design: Design) -> Parcel? {
  claim (result is not none) == is_sound(design.draft)
  claim if result is some(parcel) {
    parcel.puzzle.hat.linkage == design.draft.linkage
      and parcel.shelf() == design.shelf
      and every part: Part {
        parcel.puzzle.hidden.has(part) == design.draft.hidden.has(part)
      }
  }

  // Its code gives the very same puzzle, start and all.
  claim if result is some(parcel) {
    if unwrap(code_for(parcel.serial)) returns opened { opened == parcel }
  }

  Parcel.of(design.serial())
}

pub fn unwrap(code: Str) -> Parcel? { Parcel.of(try serial_in(code)) }

// This spares the search for a start, but still takes too long to ask of every saved game.
pub fn deals_a_hat(serial: Serial) -> Bool {
  claim if unwrap(code_for(serial)) returns opened { result == (opened is not none) }

  inspect(Design.of(serial).draft).are_all_clear()
}

pub fn Parcel.shelf(self) -> Shelf? { Design.of(@serial).shelf }
