// A hat in the making: any linkage at all, and the parts of it that a player won't be told.
import json { Json }
import ./linkage { Hole, Linkage }
import ./part { Part, all_parts }

pub data Draft { linkage: Linkage, hidden: List<Part> = [] }
Draft is Json

pub const first_draft = Draft {
  linkage: Linkage {
    crank_pivot: Hole { column: 4, row: 1 },
    rocker_pivot: Hole { column: 8, row: 2 },
    crank: 1,
    link: 3,
    rocker: 5,
    handle: 8,
    bend: :right,
  },
}

pub fn Draft.hidden_count(self) -> Size {
  claim (result > 0) == any part: Part { @hidden.has(part) }

  all_parts.count(part => @hidden.has(part))
}

pub fn Draft.with_hidden(self, part: Part, is_hidden: Bool) -> Draft {
  claim result.linkage == @linkage and result.hidden.has(part) == is_hidden
  claim every other: Part {
    other == part or result.hidden.has(other) == @hidden.has(other)
  }

  hidden = all_parts.filter(other => if other == part { is_hidden } else { @hidden.has(other) })
  Draft { ..self, hidden }
}
