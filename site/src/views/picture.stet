// The <svg> of the hat, the pegboard or the draft, which passes the pointer on to whatever it
// holds.
import ../state/editing { linkage_editor }
import ./sketch { pointer_place, view_box }
import ./wheel { winding }

// A pivot is picked up by its Grip. The wheel is grabbed by the caller's `on.pointerdown`, since a
// picture that listens for presses keeps the pointer, which the pegboard has no reason to.
pub view Picture(wheel: winding? = none, editor: linkage_editor? = none, children: view(), ...svg) {
  <svg
    viewBox={view_box}
    on.pointermove={
      if wheel is some(wound) { wound.wind(event) }
      if editor is some(edited) { edited.drag_to(pointer_place(event), event.id) }
    }
    on.pointerup={
      if wheel is some(wound) { wound.let_go(event) }
      if editor is some(edited) { edited.drop(event.id) }
    }
    on.pointercancel={
      if wheel is some(wound) { wound.let_go(event) }
      if editor is some(edited) { edited.lose_pointer(event.id) }
    }
    on.touchmove={
      if wheel?.is_held == true or editor?.is_dragging == true { event.prevent_default() }
    }
    ...
  >
    children()
  </svg>
}
