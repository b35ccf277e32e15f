import ./dealer { deal }
import ./draft { first_draft }
import ./linkage { Hole }
import ./milliner
import ./samples { Flaw, written }

fn findings_for(notes: Str) -> Findings {
  inspect(Draft { linkage: written(notes), hidden: [:rod(:crank)] })
}

// The first letter of each check's outcome, in order.
fn initials(findings: Findings) -> Text {
  Check.all.map(check => findings.outcome(check).name.first_bytes(1)).join("")
}

test "the first draft has five repairs, and only needs a part to be hidden" {
  expect first_draft.linkage == written("E2 I3 1 3 5 8 right")
  findings = inspect(first_draft)
  expect initials(findings) == "pppppf" and not findings.are_all_clear()
  expect findings.repairs
    == [(4, 2), (4, 3), (5, 3), (4, 4), (5, 4)].map(((column, row)) => Repair {
      pivot: :crank,
      hole: Hole { column, row },
    })

  expect findings_for("E2 I3 1 3 5 8 right").are_all_clear()
}

test "each check can fail by itself, and those that depend on it wait" {
  flaw = each(Flaw.all)
  findings = inspect(flaw.draft(hiding: :rod(:crank)))
  expect initials(findings) == flaw.outcomes and not findings.are_all_clear()
}

expect inspect(Flaw.jams.draft()).jam == :too_near
expect inspect(Flaw.misses_ear.draft()).ear_miss == 69
expect findings_for("E2 I3 1 3 5 8 left").overreach == :rods(0)
expect initials(inspect(Draft { linkage: written(Flaw.jams.notes) })) == "fwwwwf"

test "the limits are kept at every degree, and not just at the dealer's every tenth" {
  expect milliner.is_wearable(written("D1 J2 1 3 7 10 right"))
  expect findings_for("D1 J2 1 3 7 10 right").overreach == :spoon(78)
}

test "the rack's twenty pass the six checks too" {
  puzzle = deal(each(1..=20))
  expect initials(inspect(Draft { linkage: puzzle.hat.linkage, hidden: puzzle.hidden })) == "pppppp"
}
