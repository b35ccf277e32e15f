// The one crank that drives both the hat and the pegboard.
import ../rules/motion { Angle, nearest_angle }

const degrees_per_second = 100.0

// This has a fraction only while the crank is running.
pub var degrees = 0.0
pub var is_running = not Window.matches_media("(prefers-reduced-motion: reduce)")

pub live angle: Angle = nearest_angle(@degrees)

pub fn start() { @is_running = true }

pub fn stop() { stop_at(@angle) }

pub fn toggle() {
  if @is_running { stop() } else { start() }
}

pub fn stop_at(chosen: Angle) {
  @is_running = false
  @degrees = F64(chosen)
}

task keep_turning {
  run while @is_running

  var last_frame = await Window.next_frame()
  loop {
    now = await Window.next_frame()

    // A hidden tab gets no frames, so a long gap is cut short.
    seconds = min(now - last_frame, 250.0) / 1000.0
    last_frame = now
    @degrees = (@degrees + degrees_per_second * seconds).floor_mod(360.0)
  }
}
