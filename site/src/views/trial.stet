// The button that puts the pegboard to the test, what came of it, and the best try so far.
import icons { Icon }
import ../rules/judge { tolerance }
import ../state/bench
import ../state/crank
import ../state/trials
import ./button { Button }
import ./words { gap_text }

fn report() -> Text {
  if crank.is_on_trial { return "Turning…" }
  if not bench.board.turns_fully() { return "Free the jam first." }
  match (bench.current.stage, trials.miss) {
    (:matching, none) =>
      "To match, the spoons must stay within {gap_text(tolerance)} of a hole all the way round."
    (:matching, some(miss)) =>
      "No match. The spoons are {gap_text(miss.gap)} holes apart at {miss.angle}°."
    (:repairing, none) =>
      "It's a match! Now move one pivot until the blue path touches the green mouth."
    (:repairing, some(miss)) =>
      "Still hungry. The spoon misses the mouth by {gap_text(miss.gap)} holes."
    (:served, _) => "The soup has reached the mouth."
  }
}

pub view Trial() {
  if bench.current.stage != :served {
    <Button
      class="primary"
      is_disabled={not bench.board.turns_fully()}
      on.click={if not crank.is_on_trial { bench.run_trial() }}
    >
      if bench.is_matching {
        <Icon name={icons.rotate_cw}/> "Compare a full turn"
      } else {
        <Icon name={icons.soup}/> "Serve dinner"
      }
    </Button>
  }
  <p
    class="report"
    class.sr-only={bench.current.stage == :served}
    class.matched={not bench.is_matching}
    class.missed={trials.miss is not none}
    role="status"
  >
    {report()}
    if trials.has_swapped_parts {
      <span class="swapped">" Your parts differ from the hat's, but they move alike."</span>
    }
  </p>
  if bench.best_try is some(best) {
    <div class="best-try">
      <p>"Best try: {gap_text(best.gap)} holes apart."</p>
      <Button is_disabled={bench.board == best.board} on.click={bench.go_back_to_best_try()}>
        "Back to my best try"
      </Button>
    </div>
  }
}
