// A design is packed into one number, its serial, and a code is that number spelled in letters.
// Links that people have shared and games that they've saved depend on none of this changing.
import ./dealer { Shelf }
import ./draft { Draft }
import ./linkage { Hole, Linkage }
import ./part { Part, all_parts }

// Everything that an address says. Only a fresh hat has a shelf.
pub data Design { draft: Draft, shelf: Shelf? = none }

const hole_count = 66
const linkage_count = hole_count * hole_count * 12 * 12 * 12 * 12 * 2
const hidings = 128
const design_count = linkage_count * hidings * 6

// Every serial is a multiple of this prime, which no change to one letter or digit can leave it.
// Multiplying also smears each part across several letters.
const seal = 29_501

pub type Serial = Int where seal <= it <= seal * design_count and it % seal == 0

// With no digits or vowels, nothing in a code looks like a length, a hole or a word.
const letters = "bcdfghjklmnpqrstvwxz"
const code_size = 12

pub fn Design.serial(self) -> Serial {
  origin = if @shelf is some(shelf) { 1 + Int(shelf) } else { 0 }
  packed =
    (origin * hidings + pack_hidden(@draft.hidden)) * linkage_count + pack_linkage(@draft.linkage)
  (packed + 1) * seal
}

pub fn Design.of(serial: Serial) -> Design {
  packed = serial / seal - 1
  rest = packed / linkage_count
  Design {
    draft: Draft {
      linkage: unpack_linkage(packed % linkage_count),
      hidden: unpack_hidden(rest % hidings),
    },
    shelf: Shelf.all.get(rest / hidings - 1),
  }
}

fn pack_linkage(linkage: Linkage) -> Int {
  claim 0 <= result < linkage_count

  var packed = pack_hole(linkage.crank_pivot) * hole_count + pack_hole(linkage.rocker_pivot)
  packed = packed * 12 + linkage.crank - 1
  packed = packed * 12 + linkage.link - 1
  packed = packed * 12 + linkage.rocker - 1
  packed = packed * 12 + linkage.handle - 1
  packed * 2 + Int(linkage.bend)
}

fn unpack_linkage(packed: Int) -> Linkage {
  require 0 <= packed < linkage_count

  (rods, holes) = (packed / 2, packed / 2 / 12 / 12 / 12 / 12)
  Linkage {
    crank_pivot: unpack_hole(holes / hole_count),
    rocker_pivot: unpack_hole(holes % hole_count),
    crank: rods / 12 / 12 / 12 % 12 + 1,
    link: rods / 12 / 12 % 12 + 1,
    rocker: rods / 12 % 12 + 1,
    handle: rods % 12 + 1,
    bend: if packed % 2 == 0 { :left } else { :right },
  }
}

fn pack_hole(hole: Hole) -> Int { hole.row * 11 + hole.column }

fn unpack_hole(packed: Int) -> Hole { Hole { column: packed % 11, row: packed / 11 } }

table bit_for(part: Part) -> Int {
  :pivot(:crank)  => 1
  :pivot(:rocker) => 2
  :rod(:crank)    => 4
  :rod(:link)     => 8
  :rod(:rocker)   => 16
  :rod(:handle)   => 32
  :bend           => 64
}

fn pack_hidden(hidden: [Part]) -> Int {
  claim 0 <= result < hidings

  all_parts.sum(part => if hidden.has(part) { bit_for(part) } else { 0 })
}

fn unpack_hidden(bits: Int) -> List<Part> {
  all_parts.filter(part => bits / bit_for(part) % 2 == 1)
}

pub fn code_for(serial: Serial) -> Text { spelled(serial, code_size) }

// It's none unless the code is exactly what `code_for` gives for some serial.
pub fn serial_in(code: Str) -> Serial? {
  if code.size != code_size { return none }
  Serial.of(try value_of(code.bytes))
}

fn spelled(number: Size, size: Size) -> Text {
  if size == 0 { return "" }
  var code = spelled(number / 20, size - 1)
  code.push(letters[number % 20])
  code
}

fn value_of(code: [u8]) -> Int? {
  last = code.last() else return 0
  (try value_of(code[..code.size - 1])) * 20 + (try letters.find(last))
}
