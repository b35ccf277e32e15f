import icons { Icon }
import ../rules/game { most_marks }
import ../state/bench
import ../state/crank

pub view CrankControls() {
  <div class="crank-controls">
    <button class="motor" on.click={crank.toggle()}>
      if crank.is_running {
        <Icon name={icons.pause}/> "Stop"
      } else {
        <Icon name={icons.play}/> "Turn"
      }
    </button>
    <input
      type="range"
      aria-label="Crank angle"
      min="0"
      max="359"
      value={crank.angle}
      on.pointerdown={crank.stop()}
      on.input={crank.stop_at(value)}
    />
    <span class="angle">"{crank.angle}°"</span>
  </div>
}

// This is never disabled, so that it keeps the keyboard's focus from one mark to the next.
pub view MarkButton() {
  pins_left = most_marks - bench.current.marks.size
  is_marked = not crank.is_running and bench.current.marks.has(crank.angle)

  <button
    id="mark"
    class="mark"
    class.primary={pins_left > 0 and not is_marked}
    on.click={bench.mark()}
  >
    <Icon name={icons.map_pin}/>
    if pins_left == 0 {
      "Out of pins. Remove a mark"
    } else if is_marked {
      "Marked. Try another angle"
    } else {
      "Mark the spoon ({pins_left.with_noun("pin", "pins")} left)"
    }
  </button>
}
