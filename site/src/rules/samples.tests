import json
import ./draft { Draft }
import ./linkage { Column, Hole, Length, Linkage, all_holes }
import ./motion { pose_at }
import ./part { Part, all_parts }
import ./point { Point }
import ./progress { Progress, SavedGame }

// A linkage whose pivots are level with each other, so that it's easy to work out by hand.
pub fn level_linkage(ground: Column, crank: Length, link: Length, rocker: Length) -> Linkage {
  Linkage {
    crank_pivot: Hole { column: 0, row: 0 },
    rocker_pivot: Hole { column: ground, row: 0 },
    crank,
    link,
    rocker,
    handle: 6,
    bend: :right,
  }
}

// Every linkage is one of these, once it's been moved, mirrored and given another handle.
pub fn every_shape() -> List<Linkage> {
  var shapes = List<Linkage>()
  for hole in all_holes() {
    for crank in 1..=12 {
      for link in 1..=12 {
        for rocker in 1..=12 {
          shapes.push(level_linkage(ground: 0, crank, link, rocker).with_pivot(:rocker, hole))
        }
      }
    }
  }

  shapes
}

// How near the spoon comes to the target, if it's followed through every tenth of a degree.
pub fn nearest_approach(linkage: Linkage, target: Point) -> F64 {
  var least = F64.infinity()
  for tenths in 0..3600 {
    least = min(least, pose_at(linkage, F64(tenths) / 10.0).spoon.distance(target))
  }

  least
}

// The first three hats, saved as served with three, two and one stars.
pub fn sample_progress() -> Progress {
  var saved = Progress {}
  for number in 1..=3 {
    saved.games[number] = SavedGame {
      board: level_linkage(ground: 6, crank: number, link: 5, rocker: 8),
      peeked: all_parts[1..number],
      marks: [90, 200],
      stage: :served,
      is_repair_shown: false,
    }
  }

  saved
}

// The text that each hat takes up in a save.
pub fn saved_entries(saved: Progress) -> List<Text> {
  json.parse(json.encode(saved)).at("games").list(f: entry => entry.json())
}

// A linkage as the notes would give it, such as "E2 I3 1 3 5 8 right".
pub fn written(notes: Str) -> Linkage {
  words = notes.words().list()
  holes = words[..2].map(name => Hole { column: name[0] - 'A', row: name[1] - '1' })
  lengths = words[2..6].map(word => word.to_int() else panic("it isn't a length"))
  Linkage {
    crank_pivot: holes[0],
    rocker_pivot: holes[1],
    crank: lengths[0],
    link: lengths[1],
    rocker: lengths[2],
    handle: lengths[3],
    bend: if words[6] == "left" { :left } else { :right },
  }
}

// For each of the six checks, a draft that fails it alone. `outcomes` has the first letter of what
// each check then says: passed, failed or waiting.
pub table Flaw  | notes: Str            | outcomes: Str {
  jams          | "E2 I3 3 3 5 8 right" | "fwwwwp"
  too_big       | "F2 I3 1 3 5 8 right" | "pfpppp"
  misses_ear    | "E2 I3 1 3 4 8 right" | "ppfppp"
  feeds_mouth   | "E2 I3 1 4 5 8 right" | "pppfwp"
  has_no_repair | "E2 I2 1 3 5 8 right" | "ppppfp"
  hides_nothing | "E2 I3 1 3 5 8 right" | "pppppf"
}

pub fn Flaw.draft(self, hiding: Part = :bend) -> Draft {
  Draft { linkage: written(@notes), hidden: if self == :hides_nothing { [] } else { [hiding] } }
}
