// The button that puts the pegboard to the test, and what came of it.
import icons { Icon }
import ../rules/judge { tolerance }
import ../state/bench
import ../state/crank
import ./words { gap_text }

live report = if crank.is_on_trial {
  "Turning…"
} else if not bench.board.turns_fully() {
  "Free the jam first."
} else if bench.miss is some(miss) {
  "No match. The spoons are {gap_text(miss.gap)} holes apart at {miss.angle}°."
} else if bench.current.stage == :matching {
  "To match, the spoons must stay within {gap_text(tolerance)} of a hole all the way round."
} else {
  "It's a match!"
}

pub view Trial() {
  <button
    class="primary"
    disabled={not bench.board.turns_fully()}
    on.click={if not crank.is_on_trial { bench.run_trial() }}
  >
    <Icon name={icons.rotate_cw}/>
    "Compare a full turn"
  </button>
  <p class="report" class.missed={bench.miss is not none} role="status">{@report}</p>
}
