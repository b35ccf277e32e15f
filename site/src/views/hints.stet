// The help that costs a star: a peek at one part, or the inventor's own repair.
import icons { Icon }
import ../rules/linkage { Pivot }
import ../rules/part { Part }
import ../state/bench
import ../state/consent
import ./words { hole_name, part_name }

// This is the same for every part, so it doesn't tell which the best try has right. There's no best
// try by the time that the inventor can be asked.
const warning = "If your best try has this part wrong, you won't be able to go back to it."

fn agrees_to_pay(question: Str) -> Bool {
  price = if bench.current.rating() > 1 {
    "It costs one of this dinner's stars."
  } else {
    "It's free, since you always keep your last star."
  }

  detail = if bench.best_try is none { "{price}" } else { "{price} {warning}" }
  await consent.agrees(question, detail: detail, accept: "Show me")
}

// A comparison goes on behind the question, and may end in the first try. The question is then
// asked again, this time with the warning.
action peek(part: Part) {
  restart if running

  loop {
    is_answered = await race(
      () => {
        await offer_peek(part)
        true
      },
      () => {
        await wait_for_first_try()
        false
      },
    )
    if is_answered { return }
  }
}

fn offer_peek(part: Part) {
  if await agrees_to_pay("Peek at the hat's {part_name(part).lower_ascii()}?") { bench.peek(part) }
}

fn wait_for_first_try() {
  await until bench.best_try is none
  await until bench.best_try is not none
}

action ask_inventor() {
  skip if running

  if await agrees_to_pay("Ask the inventor for the repair?") { bench.show_repair() }
}

pub view PeekButton(part: Part) {
  <button
    class="icon small ghost"
    aria-label="Peek at the {part_name(part).lower_ascii()}"
    data-tip="Peek under the felt"
    on.click={peek(part)}
  >
    <Icon name={icons.eye}/>
  </button>
}

pub view RepairAdvice() {
  repair = bench.current.hat.repair

  if bench.current.is_repair_shown {
    <p class="tip">
      "The inventor says: “Try the {repair.pivot.name} pivot in {hole_name(repair.hole)}.”"
    </p>
  } else {
    <p class="tip">
      "Drag either ringed pivot to another hole. If you move one, the other goes back."
    </p>
    <button on.click={ask_inventor()}><Icon name={icons.lightbulb}/>"Ask the inventor"</button>
  }
}

// Rings on the pegboard, for the hole that a pivot has left and the one that the inventor suggests.
pub view RepairMarkers() {
  if bench.is_matching { return }
  for pivot in Pivot.all {
    home = bench.current.hat.linkage.hole(pivot)
    if home != bench.board.hole(pivot) {
      <circle class="vacated" cx={home.column} cy={home.row} r="0.4"/>
    }
  }
  if bench.current.is_repair_shown and bench.current.stage == :repairing {
    hole = bench.current.hat.repair.hole
    <circle class="suggested" cx={hole.column} cy={hole.row} r="0.5"/>
  }
}
