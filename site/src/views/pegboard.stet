// The board on which the player builds a linkage.
import ../rules/hat { ear, mouth }
import ../rules/linkage { Pivot, all_holes, last_column, last_row }
import ../rules/remedy { remedies }
import ../state/bench
import ../state/crank
import ./comparison { Comparison }
import ./grip { Grip }
import ./hints { RepairMarkers }
import ./sight_lines { SightLines }
import ./mechanism { Mechanism }
import ./picture { Picture }
import ./sketch { is_in_picture, translate }
import ./words { advice, column_name, jam_text }

const holes = all_holes()

pub view Pegboard() {
  live does_spoon_leave = not bench.board_path.all(is_in_picture)

  <Picture id="pegboard" role="group" aria-label="Pegboard" editor={bench.editor}>
    <Backboard/>
    <Comparison pin_radius={0.36}/>
    <Mechanism linkage={bench.board} degrees={crank.degrees}/>
    <SightLines/>
    <RepairMarkers/>
    for pivot in Pivot.all {
      if bench.current.can_change(:pivot(pivot)) {
        <Grip pivot={pivot} editor={bench.editor} picture="#pegboard"/>
      }
    }
  </Picture>
  <div aria-live="polite">
    if @does_spoon_leave { <p class="astray">"Your spoon leaves the picture."</p> }
  </div>
  if bench.board.jam() is some(jam) {
    <p class="jam" role="alert">
      <strong>"Jammed. "</strong>
      "{jam_text(jam)} {advice(remedies(bench.current, bench.board))}"
    </p>
  }
}

view Backboard() {
  <rect class="paper" x={sketch.left} y={sketch.top} width={sketch.width} height={sketch.height}/>
  <rect class="wood" x="-2.4" y="-2.6" width="14.8" height="9.8" rx="0.6"/>
  for hole in holes key (hole.column, hole.row) {
    <circle class="hole" cx={hole.column} cy={hole.row} r="0.14"/>
  }
  <g aria-hidden="true">
    for column in 0..=last_column { <text x={column} y="-1.4">{column_name(column)}</text> }
    for row in 0..=last_row { <text x="-1.5" y={F64(row) + 0.2}>"{row + 1}"</text> }
  </g>
  <g class="face">
    <path d="M2.6 8.3A3.9 4.8 0 0 0 1.55 10.9M1.85 13.5A3.9 4.8 0 1 0 8.2 8.3M-2 8.3H12"/>
    <path d="M4.4 10.9q0.5 0.4 1 0M7.2 10.9q0.5 0.4 1 0M6.5 11.5l0.9 1.2h-1.1"/>
    <path
      transform={translate(ear)}
      d="M0.6 -0.8C0.1 -1.7 -1.1 -1.3 -1 -0.1C-0.9 1 0.2 1.7 0.75 0.8"
    />
    <path transform={translate(mouth)} d="M-0.9 -0.1Q0 0.3 0.9 -0.1"/>
  </g>
}
