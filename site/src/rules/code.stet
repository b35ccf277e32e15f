// A design is packed into one number, its serial, and a code is that number spelled in letters.
// Links that people have shared and games that they've saved depend on none of this changing.
import ./dealer { Shelf }
import ./draft { Draft }
import ./linkage { Hole, Linkage }
import ./part { Part, all_parts }

// Everything that an address says. Only a fresh hat has a shelf.
pub data Design { draft: Draft, shelf: Shelf? = none }

const hole_count = 66
const linkage_count = hole_count * hole_count * 12 * 12 * 12 * 12 * 2
const hidings = 128
const design_count = linkage_count * hidings * 6

// Every serial is a multiple of this prime, which no change to one letter or digit can leave it.
// Multiplying also smears each part across several letters.
const seal = 29_501

pub type Serial = Int where seal <= it <= seal * design_count and it % seal == 0

// With no digits or vowels, nothing in a code looks like a length, a hole or a word.
const letters = "bcdfghjklmnpqrstvwxz"
const code_size = 12

pub fn Design.serial(self) -> Serial {
  claim Design.of(result).draft.linkage == @draft.linkage and Design.of(result).shelf == @shelf
  claim every part: Part {
    Design.of(result).draft.hidden.has(part) == @draft.hidden.has(part)
  }

  origin = if @shelf is some(shelf) { 1 + Int(shelf) } else { 0 }
  packed =
    (origin * hidings + pack_hidden(@draft.hidden)) * linkage_count + pack_linkage(@draft.linkage)
  (packed + 1) * seal
}

pub fn Design.of(serial: Serial) -> Design {
  packed = serial / seal - 1
  rest = packed / linkage_count
  Design {
    draft: Draft {
      linkage: unpack_linkage(packed % linkage_count),
      hidden: unpack_hidden(rest % hidings),
    },
    shelf: Shelf.all.get(rest / hidings - 1),
  }
}

fn pack_linkage(linkage: Linkage) -> Int {
  claim 0 <= result < linkage_count and unpack_linkage(result) == linkage

  var packed = pack_hole(linkage.crank_pivot) * hole_count + pack_hole(linkage.rocker_pivot)
  packed = packed * 12 + linkage.crank - 1
  packed = packed * 12 + linkage.link - 1
  packed = packed * 12 + linkage.rocker - 1
  packed = packed * 12 + linkage.handle - 1
  packed * 2 + Int(linkage.bend)
}

fn unpack_linkage(packed: Int) -> Linkage {
  require 0 <= packed < linkage_count

  (rods, holes) = (packed / 2, packed / 2 / 12 / 12 / 12 / 12)
  Linkage {
    crank_pivot: unpack_hole(holes / hole_count),
    rocker_pivot: unpack_hole(holes % hole_count),
    crank: rods / 12 / 12 / 12 % 12 + 1,
    link: rods / 12 / 12 % 12 + 1,
    rocker: rods / 12 % 12 + 1,
    handle: rods % 12 + 1,
    bend: if packed % 2 == 0 { :left } else { :right },
  }
}

fn pack_hole(hole: Hole) -> Int { hole.row * 11 + hole.column }

fn unpack_hole(packed: Int) -> Hole { Hole { column: packed % 11, row: packed / 11 } }

table bit_for(part: Part) -> Int {
  :pivot(:crank)  => 1
  :pivot(:rocker) => 2
  :rod(:crank)    => 4
  :rod(:link)     => 8
  :rod(:rocker)   => 16
  :rod(:handle)   => 32
  :bend           => 64
}

fn pack_hidden(hidden: [Part]) -> Int {
  claim 0 <= result < hidings
  claim every part: Part { unpack_hidden(result).has(part) == hidden.has(part) }

  bits = all_parts.sum(part => if hidden.has(part) { bit_for(part) } else { 0 })
  prove all_parts.all(part => (bits / bit_for(part) % 2 == 1) == hidden.has(part))
  bits
}

fn unpack_hidden(bits: Int) -> List<Part> {
  all_parts.filter(part => bits / bit_for(part) % 2 == 1)
}

pub fn code_for(serial: Serial) -> Text {
  claim serial_in(result) == serial

  spelled(serial, code_size)
}

// It's none unless the code is exactly what `code_for` gives for some serial.
pub fn serial_in(code: Str) -> Serial? {
  if code.size != code_size { return none }
  Serial.of(try value_of(code.bytes))
}

fn spelled(number: Size, size: Size) -> Text {
  claim result.size == size
  claim if number < 20.power(size) { value_of(result.bytes) == number }

  if size == 0 { return "" }
  var code = spelled(number / 20, size - 1)
  code.push(letters[number % 20])
  code
}

fn value_of(code: [u8]) -> Int? {
  last = code.last() else return 0
  (try value_of(code[..code.size - 1])) * 20 + (try letters.find(last))
}

pub proof fn a_damaged_code_is_refused(code: Str, damaged: Str, at: Size) {
  require serial_in(code) is not none
  claim if damaged.size != code.size { serial_in(damaged) is none }
  claim if differ_only_at(code.bytes, damaged.bytes, at) { serial_in(damaged) is none }

  if differ_only_at(code.bytes, damaged.bytes, at) {
    one_change_breaks_the_seal(code.bytes, damaged.bytes, at)
  }
}

spec fn differ_only_at(a: [u8], b: [u8], at: Size) -> Bool {
  a.size == b.size
    and at < a.size
    and every index in 0..a.size { (a[index] != b[index]) == (index == at) }
}

proof fn one_change_breaks_the_seal(a: [u8], b: [u8], at: Size) {
  require differ_only_at(a, b, at) and a.size <= code_size
  claim if value_of(a) is some(first) and value_of(b) is some(second) {
    (first - second) % seal != 0
  }

  last = a.size - 1
  if at < last { one_change_breaks_the_seal(a[..last], b[..last], at) }
}
