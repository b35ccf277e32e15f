// The draft in the workshop. It's kept apart from the games, and knows nothing of them.
import random
import storage
import extra/undo { History }
import ../rules/checks { inspect }
import ../rules/draft { Draft, first_draft }
import ../rules/fresh { fresh_hat }
import ../rules/linkage { Hole, Length, Linkage, Pivot, Rod }
import ../rules/part { Part }
import ../rules/point { Point }
import ../rules/shift { Drag, shifted }
import ./address

live saved = storage.slot("workshop-draft", first_draft, on.outside_change: follow_other_tab())

pub var drag: Drag? = none
pub var history = History<Draft>.new()

live linkage = @saved.value.linkage

// The draft that's shown, which follows a drag.
pub live shown: Draft = if @drag is some(drag) {
  Draft { ..@saved.value, linkage: @linkage.with_pivot(drag.pivot, drag.hole) }
} else {
  @saved.value
}

pub live findings = inspect(@shown)

// A pivot that's held as the workshop is left would never hear that it's been let go.
task let_go_on_leaving {
  restart on address.place

  cancel_drag()
}

pub fn resize(rod: Rod, change: Int) {
  length = Length.of(@linkage.length(rod) + change) else return
  rebuild(@linkage.with_length(rod, length))
}

pub fn flip() { rebuild(@linkage.flipped()) }

pub fn move_pivot(pivot: Pivot, hole: Hole) { rebuild(@linkage.with_pivot(pivot, hole)) }

pub fn nudge(pivot: Pivot, moved: Point) { move_pivot(pivot, shifted(@linkage.hole(pivot), moved)) }

pub fn set_hidden(part: Part, is_hidden: Bool) { revise(@saved.value.with_hidden(part, is_hidden)) }

// The ticks stay as they are, so any shelf would do.
pub fn surprise() {
  var rng = random.new(Random.bytes(8).load_le64(0))
  rebuild(fresh_hat(:pea_souper, edit rng).puzzle.hat.linkage)
}

pub fn pick_up(pivot: Pivot, pressed_at: Point, pointer: Int) {
  if @drag is none {
    @drag = Drag { pivot, hole: @linkage.hole(pivot), pointer, pressed_at }
  }
}

pub fn drag_to(spot: Point, pointer: Int) {
  if @drag is some(drag) and drag.pointer == pointer {
    @drag = Drag { ..drag, hole: shifted(@linkage.hole(drag.pivot), spot.minus(drag.pressed_at)) }
  }
}

pub fn drop(pointer: Int) {
  if @drag is some(drag) and drag.pointer == pointer { move_pivot(drag.pivot, drag.hole) }
}

pub fn cancel_drag() { @drag = none }

pub fn undo() {
  var earlier = copy @saved.value
  if @history.undo(edit earlier) { save(earlier) }
}

pub fn redo() {
  var later = copy @saved.value
  if @history.redo(edit later) { save(later) }
}

fn rebuild(changed: Linkage) { revise(Draft { ..@saved.value, linkage: changed }) }

fn revise(changed: Draft) {
  if changed == @saved.value { return cancel_drag() }
  @history.record(@saved.value)
  save(changed)
}

fn save(changed: Draft) {
  cancel_drag()
  @saved.set(changed)
}

fn follow_other_tab() {
  cancel_drag()
  @history.clear()
}
