// The draft on a guest's head, with the felt off.
import ../rules/hat { ear, mouth, reach }
import ../rules/limits { Limits, rod_limits, spoon_limits }
import ../rules/linkage { Pivot, last_column, last_row }
import ../rules/motion { path }
import ../state/drafting
import ./grip { Grip }
import ./hat_picture { Diner }
import ./picture { Picture }
import ./scenery { Tureen }
import ./sketch { loop_through }
import ./wheel { winding }
import ./words { column_name }

// Only this picture has both the wheel and the pivots. While one is held, the other can't be.
pub view DraftPicture() {
  live wheel_hold = winding()
  live linkage = drafting.shown.linkage

  <Picture
    id="draft"
    role="group"
    aria-label="Your draft, on Aunt Vichyssoise"
    on.pointerdown={if not drafting.editor.is_dragging { @wheel_hold.grab(event) }}
    wheel={@wheel_hold}
    editor={drafting.editor}
  >
    <Diner wearer={:aunt} worn={@linkage} has_soup={true} is_covered={false}>
      <HoleNames/>
      <circle class="ear-target" cx={ear.x} cy={ear.y} r={reach}/>
      <circle class="mouth-target" cx={mouth.x} cy={mouth.y} r={reach}/>
      <path class="own-path" d={loop_through(path(@linkage))}/>
    </Diner>
    <Tureen/>
    <RepairHoles/>
    <LimitsBox
      limits={rod_limits}
      label="Rods"
      is_broken={drafting.findings.overreach is some(:rods(_))}
    />
    <LimitsBox
      limits={spoon_limits}
      label="Spoon"
      is_broken={drafting.findings.overreach is some(:spoon(_))}
    />
    for pivot in Pivot.all {
      <Grip
        pivot={pivot}
        editor={drafting.editor}
        picture="#draft"
        is_blocked={@wheel_hold.is_held}
      />
    }
  </Picture>
}

view LimitsBox(limits: Limits, label: Str, is_broken: Bool) {
  <g class="limits" class.broken={is_broken}>
    <path d="M{limits.left} {limits.top}H{limits.right}V{limits.bottom}H{limits.left}Z"/>
    <text x={limits.right - 0.2} y={limits.bottom - 0.25}>{label}</text>
  </g>
}

// One hole may suit both pivots, so their rings differ in size as well as color.
view RepairHoles() {
  for index, repair in drafting.findings.repairs key index {
    <circle
      class="repair repair-{repair.pivot.name}"
      cx={repair.hole.column}
      cy={repair.hole.row}
      r={if repair.pivot == :crank { 0.26 } else { 0.42 }}
    />
  }
}

view HoleNames() {
  <g class="hole-names" aria-hidden="true">
    for column in 0..=last_column { <text x={column} y="-0.45">{column_name(column)}</text> }
    for row in 0..=last_row { <text x="-0.6" y={F64(row) + 0.2}>"{row + 1}"</text> }
  </g>
}
