// The seven things that there are to find out about a linkage.
import json { Json }
import ./linkage { Hole, Length, Linkage, Pivot, Rod }

pub type Part = pivot(Pivot) | rod(Rod) | bend
Part is Json

pub const all_parts: List<Part> = [
  :pivot(:crank), :pivot(:rocker), :rod(:crank), :rod(:link), :rod(:rocker), :rod(:handle), :bend,
]

pub fn Part.is_same_in(self, a: Linkage, b: Linkage) -> Bool {
  match self {
    :pivot(pivot) => a.hole(pivot) == b.hole(pivot)
    :rod(rod) => a.length(rod) == b.length(rod)
    :bend => a.bend == b.bend
  }
}

// The parts cover everything about a linkage, so a rule about every part leaves nothing out.
pub proof fn parts_make_the_whole(a: Linkage, b: Linkage) {
  claim (a == b) == every part: Part { part.is_same_in(a, b) }

  prove if all_parts.all(part => part.is_same_in(a, b)) { a == b }
}

// Each of the pegboard's controls changes its own part, and no other.
pub proof fn controls_change_one_part(
  start: Linkage,
  pivot: Pivot,
  hole: Hole,
  rod: Rod,
  length: Length,
) {
  claim start.with_pivot(pivot, hole).hole(pivot) == hole
  claim start.with_length(rod, length).length(rod) == length
  claim start.flipped().bend != start.bend
  claim every part: Part {
    part == :pivot(pivot) or part.is_same_in(start.with_pivot(pivot, hole), start)
  }

  claim every part: Part {
    part == :rod(rod) or part.is_same_in(start.with_length(rod, length), start)
  }

  claim every part: Part { part == :bend or part.is_same_in(start.flipped(), start) }
}

// Returns `target`, with this part as it is in `source`.
pub fn Part.copied(self, source: Linkage, target: Linkage) -> Linkage {
  claim @is_same_in(result, source)
  claim every other: Part { other == self or other.is_same_in(result, target) }

  match self {
    :pivot(pivot) => target.with_pivot(pivot, source.hole(pivot))
    :rod(rod) => target.with_length(rod, source.length(rod))
    :bend => Linkage { ..target, bend: source.bend }
  }
}
