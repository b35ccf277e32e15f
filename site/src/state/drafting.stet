// The draft in the workshop. It's kept apart from the games, and knows nothing of them.
import random
import storage
import ../rules/checks { inspect }
import ../rules/draft { Draft, first_draft }
import ../rules/fresh { fresh_hat }
import ../rules/part { Part }
import ./address
import ./editing { linkage_editor, undoable }

live saved = storage.slot("workshop-draft", first_draft, on.outside_change: follow_other_tab())

// Undo takes back ticks as well as parts, and no change is ever refused.
pub live history = undoable<Draft>(() => @saved.value, save)

pub live editor = linkage_editor(
  () => @saved.value.linkage,
  (pivot, hole) => @saved.value.linkage.with_pivot(pivot, hole),
  on.change: @history.change_to(Draft { ..@saved.value, linkage: value }),
)

// The draft that's shown, which follows a drag.
pub live shown = Draft { ..@saved.value, linkage: @editor.shown }

pub live findings = inspect(@shown)

// A pivot that's held as the workshop is left would never hear that it's been let go.
task let_go_on_leaving {
  restart on address.place

  @editor.cancel_drag()
}

pub fn set_hidden(part: Part, is_hidden: Bool) {
  @editor.cancel_drag()
  @history.change_to(@saved.value.with_hidden(part, is_hidden))
}

// The ticks stay as they are, so any shelf would do.
pub fn surprise() {
  var rng = random.new(Random.bytes(8).load_le64(0))
  @editor.rebuild(fresh_hat(:pea_souper, edit rng).puzzle.hat.linkage)
}

fn save(changed: Draft) -> Bool {
  @editor.cancel_drag()
  @saved.set(changed)
  true
}

fn follow_other_tab() {
  @editor.cancel_drag()
  @history.clear()
}
