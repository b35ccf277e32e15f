// The parts of the hat's picture that don't move with the crank.
import ../rules/linkage { all_holes }
import ./sketch

const crown = "M-1.3 8.1C-1.1 5 -1.4 1 -1.9 -1.4Q5 -2.5 11.9 -1.4C11.4 1 11.1 5 11.3 8.1Z"

pub view Wallpaper() {
  <rect class="wall" x={sketch.left} y={sketch.top} width={sketch.width} height={sketch.height}/>
  for stripe in 0..10 {
    left = sketch.left + 0.5 + 2.0 * F64(stripe)
    <rect class="stripe" x={left} y={sketch.top} width="1" height={sketch.height}/>
  }
}

pub view Tablecloth() {
  <rect class="cloth" x="-6" y="18.8" width="22" height="2"/>
  <path
    class="check"
    d="M{sketch.left} 19.4h{sketch.width}"
    stroke-width="1.2"
    stroke-dasharray="0.6"
  />
  <path class="check" d="M{sketch.left} 19.7h{sketch.width}" stroke-width="0.6"/>
}

pub view Lining() {
  <path class="outlined lining" d={crown}/>
  for hole in all_holes() key (hole.column, hole.row) {
    <circle class="hole" cx={hole.column} cy={hole.row} r="0.11"/>
  }
}

pub view Felt(label: Str, is_lifted: Bool) {
  <g class="outlined cover" class.lifted={is_lifted}>
    <path class="felt" d={crown}/>
    <path class="sheen" d="M-0.3 5.2C-0.3 3 -0.5 1 -0.8 -0.7L0.4 -0.85C0.6 1 0.7 3 0.7 5.2Z"/>
    <path class="band" d="M-1.25 5.9Q5 6.5 11.25 5.9L11.3 8.1H-1.3Z"/>
    <g transform="translate(2.6 2.2) rotate(-9)">
      <rect class="patch" x="-1.2" y="-1" width="2.4" height="2" rx="0.2"/>
      <rect class="stitches" x="-0.95" y="-0.75" width="1.9" height="1.5"/>
    </g>
    <g transform="translate(8.6 5.2) rotate(10)">
      <rect class="ticket" x="-1.6" y="-1" width="3.2" height="2" rx="0.1"/>
      <text y="0.3">{label}</text>
    </g>
  </g>
}

pub view Brim() {
  <path
    class="outlined felt"
    d="M-3.6 7.3Q-2.6 8 -1 7.9H11Q12.6 8 13.6 7.3Q13.9 8.7 11 8.7H-1Q-3.9 8.7 -3.6 7.3Z"
  />
}

pub view Tureen() {
  <g class="outlined" transform="translate(5 -1.95)">
    for wisp in -1..=1 {
      <path class="steam" d="M{wisp} -1.5q-0.3 -0.2 0 -0.4t0 -0.4"/>
    }
    <path class="china" d="M-2.2 -1.2Q-2.1 -0.2 -1 0H1Q2.1 -0.2 2.2 -1.2Z"/>
    <ellipse class="soup" cy="-1.2" rx="2.2" ry="0.28"/>
    <path class="glaze" d="M-1.5 -0.6Q0 -0.3 1.5 -0.6"/>
  </g>
}
