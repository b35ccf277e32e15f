// What a pivot is taken hold of by, in any picture.
import page
import ../rules/linkage { Linkage, Pivot }
import ../rules/motion { center }
import ../rules/point { Point }
import ../state/editing { linkage_editor }
import ./sketch { place_in, translate }
import ./words { hole_name, part_name }

const grip_reach = 1.25

// Where a press picks up this pivot. It stops halfway to the other, so as not to take its presses.
view Reach(pivot: Pivot, board: Linkage) {
  own = center(board.hole(pivot))
  other = center(board.hole(if pivot == :crank { :rocker } else { :crank }))
  overlap = if own == other { 0.0 } else { max(0.0, grip_reach - own.distance(other) / 2.0) }
  away = other.direction_to(own)

  <circle
    class="reach"
    cx={away.x * overlap / 2.0}
    cy={away.y * overlap / 2.0}
    r={grip_reach - overlap / 2.0}
  />
}

// The ring by which a pivot is dragged, or moved with the arrow keys. Browsers ignore
// `touch-action` inside an <svg>, so the ring stops a touch from scrolling the page itself.
pub view Grip(pivot: Pivot, editor: linkage_editor, picture: Str, is_blocked: Bool = false) {
  fn nudge(x: F64, y: F64) { editor.nudge(pivot, Point { x, y }) }

  fn pick_up(event: PointerEvent) {
    frame = page.rect(picture) else panic("a grip is always in its picture")
    editor.pick_up(pivot, place_in(frame, event), event.id)
  }

  hole = editor.shown.hole(pivot)

  <g
    class="grip grip-{pivot.name}"
    transform={translate(center(hole))}
    tabindex="0"
    role="application"
    aria-label="{part_name(:pivot(pivot))} at {hole_name(hole)}. The arrow keys move it."
    on.pointerdown={if event.button == 0 and not is_blocked { pick_up(event) }}
    on.pointermove={}
    on.touchstart.prevent={}
    on.keydown.left.prevent={nudge(-1.0, 0.0)}
    on.keydown.right.prevent={nudge(1.0, 0.0)}
    on.keydown.up.prevent={nudge(0.0, -1.0)}
    on.keydown.down.prevent={nudge(0.0, 1.0)}
  >
    <Reach pivot={pivot} board={editor.shown}/>
    <circle class="ring" r="0.85" pathLength="24"/>
  </g>
}
