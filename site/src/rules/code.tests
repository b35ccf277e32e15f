import ./draft { first_draft }
import ./samples { written }

fn code_of(notes: Str, hidden: List<Part>, shelf: Shelf? = none) -> Text {
  code_for(Design { draft: Draft { linkage: written(notes), hidden }, shelf }.serial())
}

test "a code gives back its linkage, its hidden parts and its shelf" (design: Design) {
  read = Design.of(serial_in(code_for(design.serial())) else panic("it isn't a code"))
  expect read.draft.linkage == design.draft.linkage and read.shelf == design.shelf
  expect Set.of(read.draft.hidden) == Set.of(design.draft.hidden)
}

test "the order in which parts were hidden makes no difference" {
  expect code_of("E2 I3 1 3 5 8 right", [:bend, :rod(:link)])
    == code_of("E2 I3 1 3 5 8 right", [:rod(:link), :bend, :bend])
}

test "no code survives being cut short, added to or changed in one character" {
  code = each(
    code_of("E2 I3 1 3 5 8 right", [:rod(:crank)]),
    code_of("A1 A1 1 1 1 1 left", []),
    code_of("K6 K6 12 12 12 12 right", all_parts, shelf: :pea_souper),
  )
  expect serial_in(code) is not none
  for at in 0..code.size {
    expect serial_in(code[..at]) is none and serial_in(code[at + 1..]) is none
    for byte in 0..256 {
      other = "{Char(u8(byte))}"
      changed = code[..at] + other + code[at + 1..]
      expect (serial_in(changed) is none) == (changed != code)
      expect serial_in(code + other) is none and serial_in(other + code) is none
    }
  }
}

expect serial_in("bbbbbbbbbbbb") is none and serial_in("zzzzzzzzzzzz") is none

// A shared link or a saved game has only these, so a change here would spoil them.
test "the codes are the ones that were first published" {
  expect Design { draft: Draft { ..first_draft, hidden: [:rod(:crank)] } }.serial()
    == 22_565_617_462_256
  expect code_of("E2 I3 1 3 5 8 right", [:rod(:crank)]) == "bdgcmktmdtqv"
  expect code_of("B1 I6 1 5 7 6 right", [:pivot(:rocker), :rod(:rocker)]) == "bmkrlgtstglq"
  expect code_of("K6 K6 12 12 12 12 right", all_parts, shelf: :pea_souper) == "zzsdmkfbzclv"
}
