// Changing a linkage by hand, and taking changes back. The game and the workshop both use these,
// and whatever differs between the two is in what they pass.
import extra/undo { History }
import ../rules/linkage { Hole, Length, Linkage, Pivot, Rod }
import ../rules/point { Point }
import ../rules/shift { Drag, shifted }

// `linkage` is the one that's being changed, and `with_pivot` is what it would be with a pivot in
// another hole. `on.change` is sent each new linkage, which may be the same as the last.
pub helper linkage_editor(
  linkage: fn() -> Linkage,
  with_pivot: fn(Pivot, Hole) -> Linkage,
  on.pick_up,
  on.change: Linkage,
) {
  var drag: Drag? = none

  pub live is_dragging = @drag is not none

  // The linkage that's drawn, which follows a drag.
  pub live shown: Linkage = if @drag is some(drag) {
    with_pivot(drag.pivot, drag.hole)
  } else {
    linkage()
  }

  pub fn rebuild(changed: Linkage) {
    cancel_drag()
    on.change(changed)
  }

  pub fn resize(rod: Rod, change: Int) {
    length = Length.of(linkage().length(rod) + change) else return
    rebuild(linkage().with_length(rod, length))
  }

  pub fn flip() { rebuild(linkage().flipped()) }

  pub fn move_pivot(pivot: Pivot, hole: Hole) { rebuild(with_pivot(pivot, hole)) }

  pub fn nudge(pivot: Pivot, moved: Point) {
    move_pivot(pivot, shifted(linkage().hole(pivot), moved))
  }

  pub fn pick_up(pivot: Pivot, pressed_at: Point, pointer: Int) {
    if @is_dragging { return }
    on.pick_up()
    @drag = Drag { pivot, hole: linkage().hole(pivot), pointer, pressed_at }
  }

  pub fn drag_to(spot: Point, pointer: Int) {
    if @drag is some(drag) and drag.pointer == pointer {
      hole = shifted(linkage().hole(drag.pivot), spot.minus(drag.pressed_at))
      @drag = Drag { ..drag, hole }
    }
  }

  pub fn drop(pointer: Int) {
    if @drag is some(drag) and drag.pointer == pointer { move_pivot(drag.pivot, drag.hole) }
  }

  pub fn lose_pointer(pointer: Int) {
    if @drag?.pointer == pointer { cancel_drag() }
  }

  pub fn cancel_drag() { @drag = none }
}

// Undo and redo for `value`. `put` gives it another value, and returns false if that's refused.
pub helper undoable<T: Copy + Equal + Owned>(
  value: fn() -> T,
  put: later nonblocking fn(T) -> Bool,
) {
  var steps = History<T>.new()

  pub live can_undo = @steps.can_undo()
  pub live can_redo = @steps.can_redo()

  pub fn change_to(changed: T) {
    before = value()
    if changed != before and put(changed) { @steps.record(before) }
  }

  pub fn undo() {
    var earlier = value()
    if @steps.undo(edit earlier) { _ = put(earlier) }
  }

  pub fn redo() {
    var later = value()
    if @steps.redo(edit later) { _ = put(later) }
  }

  pub fn clear() { @steps.clear() }
}
