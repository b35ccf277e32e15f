// The six checks, each with what it found.
import icons { Icon }
import ../rules/checks { Check, Findings }
import ../rules/hat { Repair }
import ../rules/linkage { Pivot }
import ./words { either, gap_text, hole_name, jam_text }

table demand(check: Check) -> Str {
  :turns        => "It turns fully."
  :fits         => "It fits the dealer's limits."
  :feeds_ear    => "It feeds the ear."
  :spares_mouth => "It doesn't feed the mouth."
  :has_repair   => "It has a one-pivot repair."
  :hides_part   => "At least one part is hidden."
}

fn detail(check: Check, findings: Findings) -> Text {
  if findings.outcome(check) == :waiting {
    return if findings.jam is none {
      "Move the spoon away from the mouth first."
    } else {
      "Free the jam first."
    }
  }

  match check {
    :turns => findings.jam.map(jam => "Jammed. {jam_text(jam)}") else ""
    :fits => match findings.overreach {
      some(:rods(angle)) => "The rods leave their dashed box at {angle}°."
      some(:spoon(angle)) => "The spoon leaves its dashed box at {angle}°."
      none => ""
    }
    :feeds_ear =>
      findings.ear_miss.map(gap => "The spoon misses the ear by {gap_text(gap)} holes.") else ""
    :spares_mouth => if findings.feeds_mouth { "The spoon reaches the mouth already." } else { "" }
    :has_repair => repairs_text(findings.repairs)
    :hides_part => if findings.hidden_count == 0 { "Tick a part to hide it." } else { "" }
  }
}

fn repairs_text(repairs: [Repair]) -> Text {
  if repairs.is_empty() {
    return "No hole for either pivot brings the spoon to the mouth."
  }

  var ways = List<Text>()
  for pivot in Pivot.all {
    holes = repairs.filter(repair => repair.pivot == pivot).map(repair => hole_name(repair.hole))
    if not holes.is_empty() {
      ways.push("the {pivot.name} pivot in {either(holes.sorted())}")
    }
  }

  "It has {repairs.size.with_noun("repair", "repairs")}: {ways.join(", or ")}."
}

pub view CheckCount(findings: Findings) {
  <p>
    <strong class="check-count" class.all-clear={findings.are_all_clear()}>
      "Checks passed: {findings.passed_count()} of {Check.all.size}"
    </strong>
  </p>
}

pub view Checklist(findings: Findings) {
  <ol class="checks" aria-live="polite">
    for check in Check.all {
      outcome = findings.outcome(check)
      <li class="check-{outcome.name}" aria-atomic="true">
        <span class="demand">"{Int(check) + 1}. {demand(check)}"</span>
        <strong class="outcome">
          match outcome {
            :passed => { <Icon name={icons.circle_check}/> "Passes" }
            :failed => { <Icon name={icons.circle_x}/> "Fails" }
            :waiting => { <Icon name={icons.hourglass}/> "Waits" }
          }
        </strong>
        <small class="detail">{detail(check, findings)}</small>
      </li>
    }
  </ol>
}
