// Compares two linkages by where their spoons go, and never by what they're made of.
import ./linkage { Linkage }
import ./motion { Angle, spoon_at }
import ./point { Point }

// Gaps are counted in hundredths of a hole, so the figure that's shown is the one that's judged.
pub const tolerance = 10

pub type Verdict = jammed | matched | strayed(worst: Angle)

pub fn gap(a: Point, b: Point) -> Int { (a.distance(b) * 100.0).round().to_int_clamped() }

pub fn gap_at(built: Linkage, hidden: Linkage, angle: Int) -> Int {
  proved require built.turns_fully() and hidden.turns_fully()

  gap(spoon_at(built, angle), spoon_at(hidden, angle))
}

pub fn compare(built: Linkage, hidden: Linkage) -> Verdict {
  proved require hidden.turns_fully()
  claim (result == :jammed) == not built.turns_fully()
  claim if built.turns_fully() {
    (result == :matched) == every angle in 0..360 { gap_at(built, hidden, angle) <= 10 }
  }

  claim if result is :strayed(at) and built.turns_fully() {
    every angle in 0..360 { gap_at(built, hidden, angle) <= gap_at(built, hidden, at) }
  }

  if not built.turns_fully() { return :jammed }
  var worst: Angle = 0
  for angle in 0..360 {
    invariant every done in 0..angle { gap_at(built, hidden, done) <= gap_at(built, hidden, worst) }

    if gap_at(built, hidden, angle) > gap_at(built, hidden, worst) { worst = angle }
  }

  if gap_at(built, hidden, worst) <= tolerance { :matched } else { :strayed(worst) }
}
