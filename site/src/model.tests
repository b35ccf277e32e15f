// A plain model of hat 17, whose parts are all hidden. It borrows the rules' types but none of
// their code, and finds the joints by angles where the page finds them by a triangle's height.
import ./rules/game { Stage }
import ./rules/linkage { Column, Hole, Length, Linkage, Pivot, Rod, Row }
import ./rules/part { Part }

pub type Spot = (F64, F64)

pub const mouth: Spot = (6.4, 14.2)

pub const original = Linkage {
  crank_pivot: Hole { column: 2, row: 2 },
  rocker_pivot: Hole { column: 9, row: 2 },
  crank: 1,
  link: 3,
  rocker: 7,
  handle: 7,
  bend: :right,
}

pub const start = Linkage {
  crank_pivot: Hole { column: 4, row: 2 },
  rocker_pivot: Hole { column: 9, row: 4 },
  crank: 3,
  link: 6,
  rocker: 6,
  handle: 8,
  bend: :right,
}

pub fn spot_of(hole: Hole) -> Spot { (F64(hole.column), F64(hole.row)) }

pub fn distance(a: Spot, b: Spot) -> F64 { (a.0 - b.0).hypot(a.1 - b.1) }

fn ahead(from: Spot, radians: F64, length: Int) -> Spot {
  (from.0 + F64(length) * radians.cos(), from.1 + F64(length) * radians.sin())
}

pub fn jams(linkage: Linkage) -> Bool {
  ground = distance(spot_of(linkage.crank_pivot), spot_of(linkage.rocker_pivot))
  ground + F64(linkage.crank) > F64(linkage.link + linkage.rocker) - 1e-9
    or (ground - F64(linkage.crank)).abs() < F64(linkage.link - linkage.rocker).abs() + 1e-9
}

// The point that's `length` from the crank's tip, along the link and then the handle.
pub fn along_link(linkage: Linkage, angle: Int, length: Int) -> Spot {
  tip = ahead(spot_of(linkage.crank_pivot), F64(angle - 90).to_radians(), linkage.crank)
  pivot = spot_of(linkage.rocker_pivot)
  (span, link, rocker) = (distance(tip, pivot), F64(linkage.link), F64(linkage.rocker))
  opening = ((link * link + span * span - rocker * rocker) / (2.0 * link * span)).acos()
  facing = (pivot.1 - tip.1).atan2(pivot.0 - tip.0)
  ahead(tip, if linkage.bend == :right { facing + opening } else { facing - opening }, length)
}

pub fn spoon(linkage: Linkage, angle: Int) -> Spot {
  along_link(linkage, angle, linkage.link + linkage.handle)
}

// In hundredths of a hole.
pub fn gap(board: Linkage, angle: Int) -> Int {
  Int((100.0 * distance(spoon(board, angle), spoon(original, angle))).round())
}

pub fn widest_gap(board: Linkage) -> Int {
  var widest = 0
  for angle in 0..360 { widest = max(widest, gap(board, angle)) }
  widest
}

pub data Model {
  board: Linkage = start,
  stage: Stage = :matching,
  marks: List<Int> = [],
  peeked: List<Part> = [],
  has_asked: Bool = false,
  earlier: List<Linkage> = [],
  later: List<Linkage> = [],
  tries: List<Linkage> = [],
}

pub fn Model.is_open(self, part: Part) -> Bool {
  if @stage == :matching {
    not @peeked.has(part)
  } else {
    @stage == :repairing and part is :pivot(_)
  }
}

pub fn Model.stars(self) -> Int {
  max(1, 3 - @peeked.size - if @has_asked { 1 } else { 0 })
}

pub fn Model.build(edit self, board: Linkage) {
  if board == @board { return }
  @earlier.push(@board)
  @later.clear()
  @board = board
}

pub fn Model.move(edit self, pivot: Pivot, hole: Hole) {
  if hole == hole_of(@board, pivot) { return }
  @build(with_hole(if @stage == :matching { @board } else { original }, pivot, hole))
}

pub fn Model.undo(edit self) {
  board = @earlier.pop() else return
  @later.push(replace(edit @board, board))
}

pub fn Model.redo(edit self) {
  board = @later.pop() else return
  @earlier.push(replace(edit @board, board))
}

pub fn Model.forget_history(edit self) { (@earlier, @later) = ([], []) }

pub fn Model.best_try(self) -> Linkage? {
  var best: Linkage? = none
  for tried in @tries {
    if best is some(earlier) and widest_gap(earlier) <= widest_gap(tried) { continue }
    best = tried
  }

  best
}

pub fn Model.mark(edit self, angle: Int) {
  if @marks.size < 8 and not @marks.has(angle) { @marks = (@marks + [angle]).sorted() }
}

fn put_right(board: Linkage, part: Part) -> Linkage {
  match part {
    :pivot(pivot) => with_hole(board, pivot, hole_of(original, pivot))
    :rod(rod) => with_rod(board, rod, length_of(original, rod))
    :bend => Linkage { ..board, bend: original.bend }
  }
}

pub fn Model.peek(edit self, part: Part) {
  @board = put_right(@board, part)
  @tries.retain(tried => put_right(tried, part) == tried)
  @peeked.push(part)
  @forget_history()
}

pub fn Model.judge(edit self) {
  angles = List.filled_by(360, angle => angle)
  if @stage == :matching and angles.all(angle => gap(@board, angle) <= 10) {
    (@board, @stage, @tries) = (original, :repairing, [])
    @forget_history()
  } else if @stage == :matching {
    @tries.push(@board)
  } else if @stage == :repairing
      and angles.any(angle => distance(spoon(@board, angle), mouth) <= 0.5) {
    @stage = :served
    @forget_history()
  }
}

pub fn hole_of(linkage: Linkage, pivot: Pivot) -> Hole {
  if pivot == :crank { linkage.crank_pivot } else { linkage.rocker_pivot }
}

fn with_hole(take linkage: Linkage, pivot: Pivot, hole: Hole) -> Linkage {
  if pivot == :crank { linkage.crank_pivot = hole } else { linkage.rocker_pivot = hole }
  linkage
}

pub fn length_of(linkage: Linkage, rod: Rod) -> Length {
  [linkage.crank, linkage.link, linkage.rocker, linkage.handle][Int(rod)]
}

pub fn with_rod(take linkage: Linkage, rod: Rod, length: Length) -> Linkage {
  match rod {
    :crank => linkage.crank = length
    :link => linkage.link = length
    :rocker => linkage.rocker = length
    :handle => linkage.handle = length
  }

  linkage
}
