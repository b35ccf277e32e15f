import icons { Icon }
import ../state/crank

pub view CrankControls() {
  <div class="crank-controls">
    <button class="motor" on.click={crank.toggle()}>
      if crank.is_running {
        <Icon name={icons.pause}/> "Stop"
      } else {
        <Icon name={icons.play}/> "Turn"
      }
    </button>
    <input
      type="range"
      aria-label="Crank angle"
      min="0"
      max="359"
      value={crank.angle}
      on.pointerdown={crank.stop()}
      on.input={crank.stop_at(value)}
    />
    <span class="angle">"{crank.angle}°"</span>
  </div>
}
