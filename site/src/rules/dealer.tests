import ./motion { pose_at }

expect shelf_of(4) == :broth and shelf_of(5) == :bisque and shelf_of(20) == :pea_souper

test "no two hats on the rack are alike" {
  linkages = List.filled_by(hat_count, index => deal(index + 1).hat.linkage)
  expect Set.of(linkages).size == 20
}

test "every pegboard starts wrong, and can be put right by its secret parts alone" {
  number = each(1..=20)
  Puzzle { hat: dealt, secrets, start } = deal(number)
  expect Set.of(secrets).size == [2, 2, 4, 5, 7][(number - 1) / 4]
  expect judge.compare(start, dealt.linkage) is :strayed(_)
  expect secrets.all(secret => secret == :bend or not secret.is_same_in(start, dealt.linkage))

  var board = start
  for secret in secrets { board = secret.copied(dealt.linkage, board) }
  expect board == dealt.linkage
}

test "no hat's rods ever show outside its felt" {
  linkage = deal(each(1..=20)).hat.linkage
  for angle in 0..360 {
    pose = pose_at(linkage, F64(angle))
    for joint in [pose.tip, pose.elbow] { expect -1.2 < joint.x < 11.2 and -1.3 < joint.y < 7.8 }
    expect pose.spoon.y > 8.7
  }
}
