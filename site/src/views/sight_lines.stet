// Lines that follow the hat's handle back from each mark. Measuring the player's own lengths along
// them shows where the hat's joints would be, if those lengths were right.
import ../rules/motion { center }
import ../state/bench
import ./sketch { line_through, translate }

var are_shown = false

pub view SightLinesSwitch() {
  <label><input type="checkbox" role="switch" checked={edit @are_shown}/>"Sight lines"</label>
}

pub view SightLines() {
  if not @are_shown or bench.readings.is_empty() { return }

  pivot = center(bench.board.rocker_pivot)

  <g class="sight-lines">
    <circle class="arc" cx={pivot.x} cy={pivot.y} r={bench.board.rocker}/>
    for reading in bench.readings {
      elbow = reading.spot.moved(reading.lean, F64(bench.board.handle))
      tip = elbow.moved(reading.lean, F64(bench.board.link))
      <path d={line_through([reading.spot, tip])}/>
      <circle class="elbow-dot" transform={translate(elbow)} r="0.24"/>
      <circle class="tip-dot" transform={translate(tip)} r="0.24"/>
    }
    <text x="5" y="18.4">"Get the yellow dots onto the crank's circle,"</text>
    <text x="5" y="19.3">"and the purple dots onto the rocker's."</text>
  </g>
}
