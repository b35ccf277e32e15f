// The board on which the player builds a linkage.
import page
import ../rules/hat { ear, mouth }
import ../rules/linkage { Pivot, all_holes, last_column, last_row }
import ../rules/motion { center }
import ../rules/point { Point }
import ../rules/remedy { remedies }
import ../rules/shift { shifted }
import ../state/bench
import ../state/crank
import ./comparison { Comparison }
import ./hints { RepairMarkers }
import ./sight_lines { SightLines }
import ./mechanism { Mechanism }
import ./sketch { is_in_picture, place_in, pointer_place, translate, view_box }
import ./words { advice, column_name, hole_name, jam_text, part_name }

const holes = all_holes()
const grip_reach = 1.25

pub view Pegboard() {
  live does_spoon_leave = not bench.board_path.all(is_in_picture)

  <svg
    id="pegboard"
    viewBox={view_box}
    role="group"
    aria-label="Pegboard"
    on.pointermove={bench.drag_to(pointer_place(event), event.id)}
    on.pointerup={bench.drop(event.id)}
    on.pointercancel={if bench.drag?.pointer == event.id { bench.cancel_drag() }}
    on.touchmove={if bench.drag is not none { event.prevent_default() }}
  >
    <Backboard/>
    <Comparison pin_radius={0.36}/>
    <Mechanism linkage={bench.board} degrees={crank.degrees}/>
    <SightLines/>
    <RepairMarkers/>
    for pivot in Pivot.all {
      if bench.current.can_change(:pivot(pivot)) { <Grip pivot={pivot}/> }
    }
  </svg>
  <div aria-live="polite">
    if @does_spoon_leave { <p class="astray">"Your spoon leaves the picture."</p> }
  </div>
  if bench.board.jam() is some(jam) {
    <p class="jam" role="alert">
      <strong>"Jammed. "</strong>
      "{jam_text(jam)} {advice(remedies(bench.current, bench.board))}"
    </p>
  }
}

view Backboard() {
  <rect class="paper" x="-5" y="-4.5" width="20" height="24.5"/>
  <rect class="wood" x="-2.4" y="-2.6" width="14.8" height="9.8" rx="0.6"/>
  for hole in holes key (hole.column, hole.row) {
    <circle class="hole" cx={hole.column} cy={hole.row} r="0.14"/>
  }
  <g aria-hidden="true">
    for column in 0..=last_column { <text x={column} y="-1.4">{column_name(column)}</text> }
    for row in 0..=last_row { <text x="-1.5" y={F64(row) + 0.2}>"{row + 1}"</text> }
  </g>
  <g class="face">
    <path d="M2.6 8.3A3.9 4.8 0 0 0 1.55 10.9M1.85 13.5A3.9 4.8 0 1 0 8.2 8.3M-2 8.3H12"/>
    <path d="M4.4 10.9q0.5 0.4 1 0M7.2 10.9q0.5 0.4 1 0M6.5 11.5l0.9 1.2h-1.1"/>
    <path
      transform={translate(ear)}
      d="M0.6 -0.8C0.1 -1.7 -1.1 -1.3 -1 -0.1C-0.9 1 0.2 1.7 0.75 0.8"
    />
    <path transform={translate(mouth)} d="M-0.9 -0.1Q0 0.3 0.9 -0.1"/>
  </g>
}

// Where a press picks up this pivot. It stops halfway to the other, so as not to take its presses.
view Reach(pivot: Pivot) {
  own = center(bench.board.hole(pivot))
  other = center(bench.board.hole(if pivot == :crank { :rocker } else { :crank }))
  overlap = if own == other { 0.0 } else { max(0.0, grip_reach - own.distance(other) / 2.0) }
  away = other.direction_to(own)

  <circle
    class="reach"
    cx={away.x * overlap / 2.0}
    cy={away.y * overlap / 2.0}
    r={grip_reach - overlap / 2.0}
  />
}

// The ring by which a pivot is dragged, or moved with the arrow keys. Browsers ignore
// `touch-action` inside an <svg>, so the ring stops a touch from scrolling the page itself.
view Grip(pivot: Pivot) {
  fn nudge(x: F64, y: F64) {
    bench.move_pivot(pivot, shifted(bench.current.board.hole(pivot), Point { x, y }))
  }

  fn pick_up(event: PointerEvent) {
    picture = page.rect("#pegboard") else panic("a grip is always on the pegboard")
    bench.pick_up(pivot, place_in(picture, event), event.id)
  }

  hole = bench.board.hole(pivot)

  <g
    class="grip grip-{pivot.name}"
    transform={translate(center(hole))}
    tabindex="0"
    role="application"
    aria-label="{part_name(:pivot(pivot))} at {hole_name(hole)}. The arrow keys move it."
    on.pointerdown={if event.button == 0 { pick_up(event) }}
    on.pointermove={}
    on.touchstart.prevent={}
    on.keydown.left.prevent={nudge(-1.0, 0.0)}
    on.keydown.right.prevent={nudge(1.0, 0.0)}
    on.keydown.up.prevent={nudge(0.0, -1.0)}
    on.keydown.down.prevent={nudge(0.0, 1.0)}
  >
    <Reach pivot={pivot}/>
    <circle class="ring" r="0.85" pathLength="24"/>
  </g>
}
