// A magnified view of the two paths, which closes in as they come together.
import ../rules/hat { mouth, reach }
import ../rules/point { Point, heading }
import ../state/bench
import ../state/crank
import ./comparison { Comparison }

const aspect_ratio = 2.0
const least_width = 6.0
const margin = 1.25

data Viewport { left: F64, top: F64, width: F64, height: F64 }

fn viewport_around(spots: [Point]) -> Viewport {
  (xs, ys) = (spots.map(spot => spot.x), spots.map(spot => spot.y))
  (left, right) = (xs.min() else 0.0, xs.max() else 0.0)
  (top, bottom) = (ys.min() else 0.0, ys.max() else 0.0)
  width = max(least_width, margin * max(right - left, (bottom - top) * aspect_ratio))
  height = width / aspect_ratio
  Viewport { left: (left + right - width) / 2.0, top: (top + bottom - height) / 2.0, width, height }
}

expect viewport_around([Point { x: 1.0, y: 10.0 }, Point { x: 3.0, y: 14.0 }])
  == Viewport { left: -3.0, top: 9.5, width: 10.0, height: 5.0 }

// Graph paper, whose squares are one hole wide.
fn grid_lines(viewport: Viewport) -> Text {
  var lines = ""
  for step in 0..=viewport.width.ceil().to_int_clamped() {
    lines.add("M{viewport.left.ceil() + F64(step)} {viewport.top}v{viewport.height}")
    lines.add("M{viewport.left} {viewport.top.ceil() + F64(step)}h{viewport.width}")
  }

  lines
}

live goal: List<Point> = if not bench.is_matching {
  [mouth.moved(heading(0.0), reach), mouth.moved(heading(180.0), reach)]
} else if crank.is_on_trial {
  bench.hat_path
} else {
  bench.readings.map(reading => reading.spot) + bench.guessed_path
}

live framing = viewport_around(bench.board_path + @goal)

pub view CloseUp() {
  viewport = @framing

  <figure>
    <div class="frame">
      <svg
        id="close-up"
        viewBox="{viewport.left} {viewport.top} {viewport.width} {viewport.height}"
        role="img"
        aria-label="A close-up of your spoon's path"
      >
        <path class="grid" d={grid_lines(viewport)}/>
        <Comparison pin_radius={viewport.width / 44.0}/>
      </svg>
    </div>
    <figcaption>
      if bench.is_matching {
        <span class="hat-key">"The hat"</span>
      } else {
        <span class="mouth-key">"The mouth"</span>
      }
      <span class="own-key">"Yours"</span>
      <span class="scale">"A square is one hole wide"</span>
    </figcaption>
  </figure>
}
