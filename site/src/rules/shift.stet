// Where a pivot goes when it's dragged or nudged.
import ./linkage { Hole, Pivot, last_column, last_row }
import ./point { Point }

// A pivot that's being dragged. The game doesn't hear of it until it's dropped.
pub data Drag { pivot: Pivot, hole: Hole, pointer: Int, pressed_at: Point }

// The hole on the board that's nearest to `start`, once that has been moved this far.
pub fn shifted(start: Hole, moved: Point) -> Hole {
  claim if moved.is_within(1000.0) {
    is_nearest(result.column, start.column, moved.x, 10)
      and is_nearest(result.row, start.row, moved.y, 5)
  }

  // A slip of less than half a hole does nothing.
  claim if moved.x.abs() < 0.5 and moved.y.abs() < 0.5 { result == start }

  across = moved.x.round().to_int_clamped(-start.column, last_column - start.column)
  down = moved.y.round().to_int_clamped(-start.row, last_row - start.row)
  Hole { column: start.column + across, row: start.row + down }
}

// It's within half a hole of where the move leads, unless an edge of the board has stopped it.
spec fn is_nearest(place: Int, start: Int, moved: F64, last: Int) -> Bool {
  overshoot = F64(place - start) - moved
  (place == 0 or overshoot <= 0.500001) and (place == last or overshoot >= -0.500001)
}
