// The wheel on the side of the hat, by which the crank is turned.
import ../rules/motion { nearest_angle }
import ../rules/point { Point }
import ../state/crank
import ./sketch { pointer_place, translate }

const wheel = Point { x: -3.2, y: 3.2 }
const wheel_reach = 2.4

pub helper winding() {
  // The pointer that's holding the wheel. Meanwhile, no other may turn it or scroll it away.
  var winder: Int? = none

  pub live is_held = @winder is not none

  pub fn grab(event: PointerEvent) {
    if @winder is some(winder) and winder != event.id { return }
    is_on_wheel = event.button == 0 and pointer_place(event).distance(wheel) < wheel_reach
    @winder = if is_on_wheel { event.id } else { none }
    wind(event)
  }

  pub fn let_go(event: PointerEvent) {
    if @winder == event.id { @winder = none }
  }

  pub fn wind(event: PointerEvent) {
    if @winder == event.id {
      crank.stop_at(nearest_angle(wheel.degrees_to(pointer_place(event))))
    }
  }
}

pub view Wheel() {
  <g class="wheel" transform={translate(wheel)} on.touchstart.prevent={}>
    <path class="bracket" d="M0 -0.3L1.8 -0.7L1.95 0.7L0 0.3Z"/>
    <circle class="grip" r={wheel_reach}/>
    <g transform="rotate({crank.degrees})">
      <circle class="teeth" r="1.38" pathLength="28"/>
      <circle class="disc" r="1.25"/>
      <path d="M0 -1.2V1.2M-1.04 -0.6L1.04 0.6M-1.04 0.6L1.04 -0.6"/>
      <circle class="disc" r="0.3"/>
      <circle class="knob" cy="-1.1" r="0.48"/>
    </g>
  </g>
}
