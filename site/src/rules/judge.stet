// Compares two linkages by where their spoons go, and never by what they're made of. `built` is
// the one on the pegboard, and `original` is the hat's own.
import ./linkage { Linkage }
import ./motion { Angle, spoon_at }
import ./point { Point, squared_distance }

// Gaps are counted in hundredths of a hole, so the figure that's shown is the one that's judged.
pub const tolerance = 10

pub type Verdict = jammed | matched | strayed(worst: Angle)

pub fn gap(a: Point, b: Point) -> Int {
  claim if a.is_within(61.0) and b.is_within(61.0) {
    0 <= result <= 20_000
      and (F64(result) - 100.0 * squared_distance(a, b).sqrt()).abs() <= 0.500001
  }

  claim if a.is_within(61.0) and identical(a, b) { result == 0 }

  hundredths = a.distance(b) * 100.0
  prove if a.is_within(61.0) and b.is_within(61.0) { 0.0 <= hundredths <= 18_000.0 }
  proof if 0.0 <= hundredths <= 18_000.0 { rounding_is_near(hundredths) }
  hundredths.round().to_int_clamped()
}

proof fn rounding_is_near(value: F64) {
  require 0.0 <= value <= 18_000.0
  claim (F64(value.round().to_int_clamped()) - value).abs() <= 0.5000001
}

pub fn gap_at(built: Linkage, original: Linkage, angle: Int) -> Int {
  proved require built.turns_fully() and original.turns_fully()
  spec squared = squared_distance(spoon_at(built, angle), spoon_at(original, angle))
  claim (F64(result) - 100.0 * squared.sqrt()).abs() <= 0.500001
  claim if built == original { result == 0 }

  gap(spoon_at(built, angle), spoon_at(original, angle))
}

pub fn compare(built: Linkage, original: Linkage) -> Verdict {
  proved require original.turns_fully()
  claim if built == original { result == :matched }
  claim (result == :jammed) == not built.turns_fully()
  claim if built.turns_fully() {
    (result == :matched) == every angle in 0..360 { gap_at(built, original, angle) <= 10 }
  }

  claim if result is :strayed(at) and built.turns_fully() {
    every angle in 0..360 {
      gap_at(built, original, angle) <= gap_at(built, original, at)
    }
  }

  if not built.turns_fully() { return :jammed }
  var worst: Angle = 0
  for angle in 0..360 {
    invariant every done in 0..angle {
      gap_at(built, original, done) <= gap_at(built, original, worst)
    }

    if gap_at(built, original, angle) > gap_at(built, original, worst) { worst = angle }
  }

  if gap_at(built, original, worst) <= tolerance { :matched } else { :strayed(worst) }
}
