import ./hat { Repair }
import ./motion { pose_at }
import ./part { all_parts }

expect shelf_of(4) == :broth and shelf_of(5) == :bisque and shelf_of(20) == :pea_souper

test "no two hats on the rack are alike" {
  linkages = List.filled_by(hat_count, index => deal(index + 1).hat.linkage)
  expect Set.of(linkages).size == 20
}

test "every pegboard starts wrong, and can be put right by its hidden parts alone" {
  number = each(1..=20)
  Puzzle { hat: dealt, hidden, start } = deal(number)
  expect Set.of(hidden).size == [2, 2, 4, 5, 7][(number - 1) / 4]
  expect judge.compare(start, dealt.linkage) is :strayed(_)
  expect hidden.all(part => part == :bend or not part.is_same_in(start, dealt.linkage))

  var board = start
  for part in hidden { board = part.copied(dealt.linkage, board) }
  expect board == dealt.linkage
}

test "no hat's rods ever show outside its felt" {
  linkage = deal(each(1..=20)).hat.linkage
  for angle in 0..360 {
    pose = pose_at(linkage, F64(angle))
    for joint in [pose.tip, pose.elbow] { expect -1.2 < joint.x < 11.2 and -1.3 < joint.y < 7.8 }
    expect pose.spoon.y > 8.7
  }
}

fn summary(linkage: Linkage) -> Text {
  holes = Pivot.all.map(pivot => "{linkage.hole(pivot).column},{linkage.hole(pivot).row}")
  lengths = Rod.all.map(rod => "{linkage.length(rod)}")
  "{holes.join(" ")} {lengths.join(" ")} {linkage.bend.name}"
}

// A saved game or a shared link has only a hat's number, so a change here would spoil them.
test "the rack is the one that was first published" {
  expect List.filled_by(hat_count, index => summary(deal(index + 1).hat.linkage)) == [
    "5,2 0,0 1 5 8 6 left",
    "9,2 5,0 1 5 6 8 left",
    "5,0 2,2 1 6 4 7 left",
    "9,4 1,1 1 3 8 9 left",
    "8,2 3,4 2 5 3 9 left",
    "9,2 3,0 2 6 7 8 left",
    "9,0 9,5 1 6 3 8 right",
    "9,1 4,1 2 5 5 7 left",
    "9,1 2,0 2 6 7 9 left",
    "7,5 4,4 1 3 3 7 left",
    "9,1 4,2 2 6 4 7 left",
    "3,2 8,4 1 3 5 7 right",
    "8,0 4,2 1 6 4 8 left",
    "9,2 1,0 2 5 8 6 left",
    "1,1 6,3 2 4 5 6 right",
    "9,0 3,3 1 8 4 7 left",
    "2,2 9,2 1 3 7 7 right",
    "1,2 5,2 2 4 4 7 right",
    "2,0 7,4 1 3 5 10 right",
    "7,1 2,4 2 6 3 8 left",
  ]
}

fn puzzle_summary(puzzle: Puzzle) -> Text {
  hidden = all_parts.map(part => if puzzle.hidden.has(part) { "?" } else { "-" }).join("")
  Repair { pivot, hole } = puzzle.hat.repair
  "{hidden} {summary(puzzle.start)}, {pivot.name} to {hole.column},{hole.row}"
}

// A saved pegboard or peek is refused if its part is no longer hidden, so these can't change
// either.
test "each hat's hidden parts, first pegboard and repair are the ones that were first published" {
  expect List.filled_by(hat_count, index => puzzle_summary(deal(index + 1))) == [
    "--??--- 5,2 0,0 2 6 8 6 left, rocker to 0,2",
    "--??--- 9,2 5,0 2 4 6 8 left, rocker to 5,1",
    "---?-?- 5,0 2,2 1 4 4 8 left, rocker to 3,4",
    "---?-?- 9,4 1,1 1 4 8 5 left, crank to 9,3",
    "-??---- 8,2 2,4 1 5 3 9 left, rocker to 4,4",
    "-??---- 9,2 0,0 1 6 7 8 left, crank to 9,1",
    "?-?---- 5,0 9,5 2 6 3 8 right, rocker to 10,5",
    "?---?-- 9,2 4,1 2 5 7 7 left, rocker to 4,3",
    "-??-??- 9,1 5,1 1 6 5 7 left, crank to 9,0",
    "-????-- 7,5 2,5 2 4 6 7 left, rocker to 5,5",
    "-????-- 9,1 2,5 1 9 9 7 left, rocker to 4,4",
    "?-???-- 2,1 8,4 2 6 3 7 right, crank to 3,4",
    "????-?- 9,1 4,4 2 7 4 11 left, rocker to 4,3",
    "?????-- 8,4 1,5 1 7 7 6 left, rocker to 3,1",
    "?????-- 1,2 9,1 1 8 6 6 right, crank to 2,4",
    "???-??- 6,0 5,5 2 8 5 5 left, rocker to 5,4",
    "??????? 4,2 9,4 3 6 6 8 right, crank to 3,4",
    "??????? 4,3 10,4 1 6 8 5 right, rocker to 5,4",
    "??????? 0,2 10,5 2 8 7 8 right, crank to 1,1",
    "??????? 2,0 9,4 1 7 5 11 right, rocker to 3,5",
  ]
}
