// What things are called on the page.
import ../rules/linkage { Column, Hole, Jam }
import ../rules/part { Part }

pub fn column_name(column: Column) -> Text { "{Char(u8(Int('A') + column))}" }

pub fn hole_name(hole: Hole) -> Text { "{column_name(hole.column)}{hole.row + 1}" }

expect hole_name(Hole { column: 0, row: 0 }) == "A1"
expect hole_name(Hole { column: 10, row: 5 }) == "K6"

pub fn gap_text(hundredths: Int) -> Text { "{hundredths / 100}.{(hundredths % 100).zero_pad(2)}" }

pub table part_name(part: Part) -> Str {
  :pivot(:crank)  => "Crank pivot"
  :pivot(:rocker) => "Rocker pivot"
  :rod(:crank)    => "Crank"
  :rod(:link)     => "Link"
  :rod(:rocker)   => "Rocker"
  :rod(:handle)   => "Spoon"
  :bend           => "Elbow"
}

pub table jam_advice(jam: Jam) -> Str {
  :too_far  => "The link and rocker can't reach all the way round. Try longer ones, or closer pivots."
  :too_near => "The link and rocker would fold flat. Try more equal lengths, or a shorter crank."
}
