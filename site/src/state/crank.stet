// The one crank that drives both the hat and the pegboard.
import ../rules/motion { Angle, nearest_angle }

const degrees_per_second = 100.0

type Drive = by_hand | motor | single_turn

var drive: Drive = if prefers_stillness() { :by_hand } else { :motor }

// This has a fraction only while the crank is running.
pub var degrees = 0.0

pub live angle: Angle = nearest_angle(@degrees)
pub live is_running = @drive != :by_hand
pub live is_on_trial = @drive == :single_turn

fn prefers_stillness() -> Bool { Window.matches_media("(prefers-reduced-motion: reduce)") }

// Starts the crank without being asked to, unless the person would rather that things kept still.
pub fn show_off() {
  if prefers_stillness() { stop() } else { @drive = :motor }
}

pub fn stop() { stop_at(@angle) }

pub fn toggle() {
  if @is_running { stop() } else { @drive = :motor }
}

pub fn stop_at(chosen: Angle) {
  @drive = :by_hand
  @degrees = F64(chosen)
}

pub fn cancel_trial() {
  if @is_on_trial { stop() }
}

// Makes one turn from the top. Returns false if anything stopped the crank on the way.
pub fn turn_once() -> Bool {
  (@drive, @degrees) = (:single_turn, 0.0)
  var last_frame = await Window.next_frame()
  while @degrees < 360.0 {
    now = await Window.next_frame()
    if not @is_on_trial { return false }
    @degrees += degrees_in(now - last_frame)
    last_frame = now
  }

  stop_at(0)
  true
}

task keep_turning {
  run while @drive == :motor

  var last_frame = await Window.next_frame()
  loop {
    now = await Window.next_frame()
    @degrees = (@degrees + degrees_in(now - last_frame)).floor_mod(360.0)
    last_frame = now
  }
}

// A hidden tab gets no frames, so a long gap is cut short.
fn degrees_in(milliseconds: F64) -> F64 { degrees_per_second * min(milliseconds, 250.0) / 1000.0 }
