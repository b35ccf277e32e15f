// What things are called on the page.
import ../rules/linkage { Column, Hole, Jam }
import ../rules/part { Part }
import ../rules/remedy { Remedy }

pub fn column_name(column: Column) -> Text { "{Char(u8(Int('A') + column))}" }

pub fn hole_name(hole: Hole) -> Text { "{column_name(hole.column)}{hole.row + 1}" }

expect hole_name(Hole { column: 0, row: 0 }) == "A1"
expect hole_name(Hole { column: 10, row: 5 }) == "K6"

pub fn gap_text(hundredths: Int) -> Text { "{hundredths / 100}.{(hundredths % 100).zero_pad(2)}" }

pub table part_name(part: Part) -> Str {
  :pivot(:crank)  => "Crank pivot"
  :pivot(:rocker) => "Rocker pivot"
  :rod(:crank)    => "Crank"
  :rod(:link)     => "Link"
  :rod(:rocker)   => "Rocker"
  :rod(:handle)   => "Spoon"
  :bend           => "Elbow"
}

pub table jam_text(jam: Jam) -> Str {
  :too_far  => "The link and rocker can't reach all the way round."
  :too_near => "The link and rocker would fold flat."
}

table remedy_name(remedy: Remedy) -> Str {
  :longer_link        => "a longer link"
  :longer_rocker      => "a longer rocker"
  :closer_pivots      => "closer pivots"
  :more_equal_lengths => "more equal lengths"
  :farther_pivots     => "pivots farther apart"
  :shorter_crank      => "a shorter crank"
}

// As in "a, b or c".
pub fn either(choices: [Text]) -> Text {
  last = choices.last() else return ""
  others = choices[..choices.size - 1]
  if others.is_empty() { last } else { "{others.join(", ")} or {last}" }
}

pub fn advice(remedies: [Remedy]) -> Text {
  if remedies.is_empty() { return "" }
  "Try {either(remedies.map(remedy => "{remedy_name(remedy)}"))}."
}

expect advice([:longer_link, :longer_rocker, :closer_pivots])
  == "Try a longer link, a longer rocker or closer pivots."
