// The seven things that there are to find out about a linkage.
import json { Json }
import ./linkage { Linkage, Pivot, Rod }

pub type Part = pivot(Pivot) | rod(Rod) | bend
Part is Json

pub const all_parts: List<Part> = [
  :pivot(:crank), :pivot(:rocker), :rod(:crank), :rod(:link), :rod(:rocker), :rod(:handle), :bend,
]

pub fn Part.is_same_in(self, a: Linkage, b: Linkage) -> Bool {
  match self {
    :pivot(pivot) => a.hole(pivot) == b.hole(pivot)
    :rod(rod) => a.length(rod) == b.length(rod)
    :bend => a.bend == b.bend
  }
}

// Returns `target`, with this part as it is in `source`.
pub fn Part.copied(self, source: Linkage, target: Linkage) -> Linkage {
  claim @is_same_in(result, source)
  claim every other: Part { other == self or other.is_same_in(result, target) }

  match self {
    :pivot(pivot) => target.with_pivot(pivot, source.hole(pivot))
    :rod(rod) => target.with_length(rod, source.length(rod))
    :bend => Linkage { ..target, bend: source.bend }
  }
}
