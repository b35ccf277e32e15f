// The draft on a guest's head, with the felt off.
import ../rules/hat { ear, mouth, reach }
import ../rules/limits { Limits, rod_limits, spoon_limits }
import ../rules/linkage { Pivot, last_column, last_row }
import ../rules/motion { path }
import ../state/drafting
import ./grip { Grip }
import ./hat_picture { Diner, winding }
import ./scenery { Tureen }
import ./sketch { loop_through, pointer_place, view_box }
import ./words { column_name }

pub view DraftPicture() {
  live wheel_hold = winding()
  live linkage = drafting.shown.linkage
  live is_dragging = drafting.editor.is_dragging

  <svg
    id="draft"
    viewBox={view_box}
    role="group"
    aria-label="Your draft, on Aunt Vichyssoise"
    on.pointerdown={if not @is_dragging { @wheel_hold.grab(event) }}
    on.pointermove={
      @wheel_hold.wind(event)
      drafting.editor.drag_to(pointer_place(event), event.id)
    }
    on.pointerup={
      @wheel_hold.let_go(event)
      drafting.editor.drop(event.id)
    }
    on.pointercancel={
      @wheel_hold.let_go(event)
      drafting.editor.lose_pointer(event.id)
    }
    on.touchmove={if @is_dragging or @wheel_hold.is_held { event.prevent_default() }}
  >
    <Diner wearer={:aunt} worn={@linkage} has_soup={true} is_covered={false}>
      <HoleNames/>
      <circle class="ear-target" cx={ear.x} cy={ear.y} r={reach}/>
      <circle class="mouth-target" cx={mouth.x} cy={mouth.y} r={reach}/>
      <path class="own-path" d={loop_through(path(@linkage))}/>
    </Diner>
    <Tureen/>
    <RepairHoles/>
    <LimitsBox
      limits={rod_limits}
      label="Rods"
      is_broken={drafting.findings.overreach is some(:rods(_))}
    />
    <LimitsBox
      limits={spoon_limits}
      label="Spoon"
      is_broken={drafting.findings.overreach is some(:spoon(_))}
    />
    for pivot in Pivot.all {
      <Grip
        pivot={pivot}
        board={@linkage}
        picture="#draft"
        on.press={
          if not @wheel_hold.is_held { drafting.editor.pick_up(pivot, value.spot, value.pointer) }
        }
        on.nudge={drafting.editor.nudge(pivot, value)}
      />
    }
  </svg>
}

view LimitsBox(limits: Limits, label: Str, is_broken: Bool) {
  <g class="limits" class.broken={is_broken}>
    <path d="M{limits.left} {limits.top}H{limits.right}V{limits.bottom}H{limits.left}Z"/>
    <text x={limits.right - 0.2} y={limits.bottom - 0.25}>{label}</text>
  </g>
}

// One hole may suit both pivots, so their rings differ in size as well as color.
view RepairHoles() {
  for index, repair in drafting.findings.repairs key index {
    <circle
      class="repair repair-{repair.pivot.name}"
      cx={repair.hole.column}
      cy={repair.hole.row}
      r={if repair.pivot == :crank { 0.26 } else { 0.42 }}
    />
  }
}

view HoleNames() {
  <g class="hole-names" aria-hidden="true">
    for column in 0..=last_column { <text x={column} y="-0.45">{column_name(column)}</text> }
    for row in 0..=last_row { <text x="-0.6" y={F64(row) + 0.2}>"{row + 1}"</text> }
  </g>
}
