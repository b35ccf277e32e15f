import ./code { code_for }
import ./hat { Repair }
import ./judge
import ./linkage { Hole, Linkage }
import ./part { Part, all_parts }
import ./samples { Flaw, written }

fn wrapped(notes: Str, hidden: List<Part>) -> Parcel? {
  wrap(Design { draft: Draft { linkage: written(notes), hidden } })
}

fn start_of(notes: Str, hidden: List<Part>) -> Linkage? { wrapped(notes, hidden)?.puzzle.start }

test "a wrapped hat comes out of its code whole, with the repair that moves a pivot least" {
  parcel = wrapped("E2 I3 1 3 5 8 right", [:rod(:crank)]) else panic("it wasn't wrapped")
  expect unwrap("bdgcmktmdtqv") == parcel and code_for(parcel.serial) == "bdgcmktmdtqv"
  expect parcel.puzzle.hat.linkage == written("E2 I3 1 3 5 8 right")
  expect parcel.puzzle.hidden == [:rod(:crank)] and parcel.shelf() is none
  expect parcel.puzzle.hat.repair == Repair { pivot: :crank, hole: Hole { column: 4, row: 2 } }
}

test "a draft that fails a check isn't wrapped, and a code that's forged for it deals nothing" {
  design = Design { draft: each(Flaw.all).draft() }
  expect wrap(design) is none and unwrap(code_for(design.serial())) is none
}

expect start_of("E2 I3 1 3 5 8 right", [:rod(:crank)]) == written("E2 I3 2 3 5 8 right")
expect start_of("E2 I3 1 3 5 8 right", [:bend]) == written("E2 I3 1 3 5 8 left")

// Every other crank jams.
expect start_of("E2 A4 1 3 3 9 left", [:rod(:crank)]) == written("E2 A4 2 3 3 9 left")

test "whichever parts are hidden, the start has them wrong and is no match" {
  set_time_limit(120s)
  notes = each("E2 I3 1 3 5 8 right", "E2 A4 1 3 3 9 left", "B1 I6 1 5 7 6 right")
  for bits in 1..128 {
    hidden = all_parts.filter(part => bits >> (all_parts.find(part) else 0) & 1 == 1)
    start = start_of(notes, hidden) else panic("it wasn't wrapped")
    for part in all_parts {
      if part == :bend and hidden.has(part) { continue }
      expect part.is_same_in(start, written(notes)) == not hidden.has(part)
    }

    // Neither the spoon nor the elbow can free a jam.
    must_jam = notes.starts_with("E2 A4")
      and hidden.filter(part => part is not :rod(:handle) | :bend) == [:rod(:crank)]
    verdict = judge.compare(start, written(notes))
    expect verdict != :matched and (verdict == :jammed) == must_jam
  }
}

// Someone who's sent a link has to see what its sender saw, whichever version either has.
test "the starts are the ones that were first published" {
  expect unwrap("bmkrlgtstglq")?.puzzle.start == written("B1 J2 1 5 9 6 right")
  expect start_of("E2 I3 1 3 5 8 right", all_parts) == written("A1 I4 2 8 7 10 right")
}
