// What the player's marks say about the hat, and about how near the pegboard has come to it.
import ./judge
import ./linkage { Linkage }
import ./motion { Angle, pose_at, spoon_at }
import ./point { Point, heading }

// `lean` points from the hat's spoon up its handle. `own_spot` is where the pegboard's spoon is at
// the same angle, and is none if the pegboard jams.
pub data Reading { key angle: Angle, spot: Point, lean: Point, own_spot: Point? }

pub fn Reading.gap(self) -> Int? { judge.gap(try @own_spot, @spot) }

pub fn read_marks(marks: [Angle], built: Linkage, original: Linkage) -> List<Reading> {
  proved require original.turns_fully()
  claim result.size == marks.size
  claim every index, reading in result {
    reading.angle == marks[index]
      and identical(reading.spot, spoon_at(original, reading.angle))
      and if built.turns_fully() {
        identical(reading.own_spot, some(spoon_at(built, reading.angle)))
      } else {
        reading.own_spot is none
      }
  }

  marks.map(angle => {
    pose = pose_at(original, F64(angle))
    Reading {
      angle,
      spot: pose.spoon,
      lean: pose.spoon.direction_to(pose.elbow),
      own_spot: if built.turns_fully() { spoon_at(built, angle) } else { none },
    }
  })
}

// It's rounded to the nearest hundredth.
pub fn average_gap(readings: [Reading]) -> Int? {
  gaps = readings.filter_map(reading => reading.gap())
  if gaps.is_empty() { return none }
  (gaps.sum() + gaps.size / 2) / gaps.size
}

// A smooth guess at the hat's path, which is made from the marks alone. It starts at the first
// mark, and has a point for each degree.
pub fn guessed_path(readings: [Reading]) -> List<Point> {
  var guess = List<Point>()
  if readings.size < 3 { return guess }
  for index, from in readings {
    next = (index + 1) % readings.size
    to = readings[next]
    degrees = degrees_between(from, to)
    leaving = from.spot.moved(velocity(readings, index), F64(degrees) / 3.0)
    arriving = to.spot.moved(velocity(readings, next), -F64(degrees) / 3.0)
    for step in 0..degrees {
      guess.push(bezier(from.spot, leaving, arriving, to.spot, F64(step) / F64(degrees)))
    }
  }

  guess
}

fn degrees_between(from: Reading, to: Reading) -> Int { (to.angle - from.angle).floor_mod(360) }

// How far the spoon would move in a degree, if it went round an ellipse through this mark and the
// ones on either side. A crank's paths are roughly ellipses, so that's a good guess.
fn velocity(readings: [Reading], index: Int) -> Point {
  before = readings[(index - 1).floor_mod(readings.size)]
  here = readings[index]
  after = readings[(index + 1) % readings.size]
  scale = F64(1).to_radians() / chord(before, after)
  balance = chord(before, here) / chord(here, after)
  Point { x: 0.0, y: 0.0 }
    .moved(here.spot.minus(before.spot), scale / balance)
    .moved(after.spot.minus(here.spot), scale * balance)
}

// The distance between two marks' angles, straight across a circle of radius 1.
fn chord(from: Reading, to: Reading) -> F64 {
  heading(F64(from.angle)).distance(heading(F64(to.angle)))
}

fn bezier(a: Point, b: Point, c: Point, d: Point, share: F64) -> Point {
  middle = b.toward(c, share)
  a.toward(b, share).toward(middle, share).toward(middle.toward(c.toward(d, share), share), share)
}
