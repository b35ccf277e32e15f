// The six checks that a draft has to pass before anyone is given it to play.
import ./draft { Draft }
import ./hat { Repair, closest_approach, ear, feeds, mouth }
import ./limits { Overreach, overreach_at }
import ./linkage { Jam, Linkage }
import ./motion { Pose, pose_at }
import ./part { Part }
import ./repairs { repairs_of }

// The six checks, worded apart from the code that makes them.
pub spec fn is_sound(draft: Draft) -> Bool {
  draft.linkage.turns_fully()
    and (every angle in 0..360 { is_within_limits(pose_at(draft.linkage, F64(angle))) })
    and feeds(draft.linkage, ear)
    and not feeds(draft.linkage, mouth)
    and (any repair: Repair { repair.mends(draft.linkage) })
    and (any part: Part { draft.hidden.has(part) })
}

spec fn is_within_limits(pose: Pose) -> Bool {
  -1.0 <= pose.tip.x <= 11.0
    and -1.1 <= pose.tip.y <= 7.6
    and -1.0 <= pose.elbow.x <= 11.0
    and -1.1 <= pose.elbow.y <= 7.6
    and -4.2 <= pose.spoon.x <= 14.2
    and 8.9 <= pose.spoon.y <= 18.0
}

pub type Check = turns | fits | feeds_ear | spares_mouth | has_repair | hides_part
pub type Outcome = passed | failed | waiting

// What the checks found. One that has to wait finds nothing.
pub data Findings {
  jam: Jam? = none,
  overreach: Overreach? = none,
  ear_miss: Int? = none,
  feeds_mouth: Bool = false,
  repairs: List<Repair> = [],
  hidden_count: Size,
}

pub fn inspect(draft: Draft) -> Findings {
  claim result.are_all_clear() == is_sound(draft)

  (linkage, hidden_count) = (draft.linkage, draft.hidden_count())
  if not linkage.turns_fully() { return Findings { jam: linkage.jam(), hidden_count } }
  feeds_mouth = feeds(linkage, mouth)
  Findings {
    overreach: overreach_of(linkage),
    ear_miss: if feeds(linkage, ear) { none } else { closest_approach(linkage, ear).shortfall() },
    feeds_mouth,
    repairs: if feeds_mouth { [] } else { repairs_of(linkage) },
    hidden_count,
  }
}

// The first whole degree at which something is outside the limits.
fn overreach_of(linkage: Linkage) -> Overreach? {
  proved require linkage.turns_fully()
  claim (result is none) == every angle in 0..360 { is_within_limits(pose_at(linkage, F64(angle))) }

  for angle in 0..360 {
    if overreach_at(linkage, angle) is some(overreach) { return overreach }
  }

  none
}

pub fn Findings.outcome(self, check: Check) -> Outcome {
  if @jam is not none and check is not :turns | :hides_part { return :waiting }
  if @feeds_mouth and check == :has_repair { return :waiting }
  has_passed = match check {
    :turns => @jam is none
    :fits => @overreach is none
    :feeds_ear => @ear_miss is none
    :spares_mouth => not @feeds_mouth
    :has_repair => not @repairs.is_empty()
    :hides_part => @hidden_count > 0
  }

  if has_passed { :passed } else { :failed }
}

pub fn Findings.passed_count(self) -> Size {
  claim (result == 6) == @are_all_clear()

  Check.all.count(check => @outcome(check) == :passed)
}

pub fn Findings.are_all_clear(self) -> Bool {
  claim result
    == (@jam is none
      and @overreach is none
      and @ear_miss is none
      and not @feeds_mouth
      and not @repairs.is_empty()
      and @hidden_count > 0)

  Check.all.all(check => @outcome(check) == :passed)
}
