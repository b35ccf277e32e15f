// The marks, each with how far the pegboard's spoon is from it.
import icons { Icon }
import ../rules/judge { tolerance }
import ../rules/survey { Reading, average_gap }
import ../state/bench
import ../state/crank
import ./sight_lines { SightLinesSwitch }
import ./words { gap_text }

pub view MarksList() {
  if not bench.readings.is_empty() {
    <div class="summary">
      <SightLinesSwitch/>
      if average_gap(bench.readings) is some(average) {
        <p class="average">"Average gap: " <strong>{gap_text(average)}</strong> " holes"</p>
      }
    </div>
  }
  <ol class="marks" aria-label="Marks" tabindex="-1">
    for index, reading in bench.readings { <Mark number={index + 1} reading={reading}/> }
  </ol>
  if bench.readings.is_empty() {
    <p class="tip">
      "No marks yet. Each one that you make on the hat is copied here, with its gap from your spoon."
    </p>
  }
}

view Mark(number: Int, reading: Reading) {
  // The list takes the focus from a row that's removed, but not if that leaves it empty and hidden.
  fn remove() {
    bench.unmark(reading.angle)
    if bench.current.marks.is_empty() { Window.focus("mark") }
  }

  <li class.hit={reading.gap() is some(gap) and gap <= tolerance}>
    <button
      class="plain visit"
      data-tip="Turn the crank to this mark"
      on.click={crank.stop_at(reading.angle)}
    >
      <span class="pin">"{number}"</span>
      <span class="degrees">"{reading.angle}°"</span>
      <strong class="gap">{reading.gap().map(gap_text) else "–"}</strong>
    </button>
    <button
      class="plain remove"
      aria-label="Remove the mark at {reading.angle}°"
      on.click={remove()}
    >
      <Icon name={icons.x}/>
    </button>
  </li>
}
