// Why rounding can't stretch a rod or flip the elbow. Each lemma follows one step of `pose_at`, and
// allows a little more error than it was given. Rounding grows with a number's size, so each joint
// also has a loose bound: 10 holes for a pivot, 23 for the tip, 48 for the elbow and 61 for the
// spoon.
part of motion

proof fn moving_measures(from: Point, direction: Point, length: F64) {
  require from.is_within(40.0), direction.is_direction(), 1.0 <= length <= 12.0
  claim (squared_distance(from, from.moved(direction, length)) - length * length).abs() <= 1e-11
  claim if from.is_within(10.0) { from.moved(direction, length).is_within(23.0) }
  claim if from.is_within(23.0) { from.moved(direction, length).is_within(40.0) }
}

// Wherever the crank points, the link and the rocker make a real triangle with the line from the
// tip to the rocker pivot. The test for jams compares whole numbers, so a linkage that passes has
// far more room than rounding can use up.
proof fn rounded_tip_leaves_room(linkage: Linkage, tip: Point) {
  spec (crank, link, rocker) = (F64(linkage.crank), F64(linkage.link), F64(linkage.rocker))
  spec (hub, pivot) = (center(linkage.crank_pivot), center(linkage.rocker_pivot))

  require linkage.turns_fully(), tip.is_within(23.0)
  require (squared_distance(hub, tip) - crank * crank).abs() <= 1e-11

  claim is_triangle(link, rocker, tip.distance(pivot))

  spec across = linkage.rocker_pivot.column - linkage.crank_pivot.column
  spec down = linkage.rocker_pivot.row - linkage.crank_pivot.row
  spec ground = linkage.ground_squared()
  spec middle = ground + linkage.crank * linkage.crank
  spec room_to_open = (linkage.link + linkage.rocker) * (linkage.link + linkage.rocker) - middle
  spec room_to_fold = middle - (linkage.link - linkage.rocker) * (linkage.link - linkage.rocker)
  turning_leaves_room(linkage)
  spec (x, y) = (tip.x - hub.x, tip.y - hub.y)
  rounded_swing_fits(room_to_open, linkage.crank, ground, across, down, x, y)
  rounded_swing_fits(room_to_fold, linkage.crank, ground, across, down, x, y)

  spec swing = 2.0 * (F64(across) * x + F64(down) * y)
  law_of_cosines(hub, pivot, tip, linkage.crank, ground, across, down)
  root_makes_triangle(linkage.link, linkage.rocker, middle, swing, squared_distance(tip, pivot))
}

// Only the last term changes as the crank turns.
proof fn law_of_cosines(
  hub: Point,
  pivot: Point,
  tip: Point,
  crank: Length,
  ground: Int,
  across: Int,
  down: Int,
) {
  require hub.is_within(10.0), pivot.is_within(10.0), tip.is_within(23.0)
  require -10 <= across <= 10, -10 <= down <= 10, ground == across * across + down * down
  require (pivot.x - hub.x - F64(across)).abs() <= 1e-13,
    (pivot.y - hub.y - F64(down)).abs() <= 1e-13
  require (squared_distance(hub, tip) - F64(crank) * F64(crank)).abs() <= 1e-11

  spec (x, y) = (tip.x - hub.x, tip.y - hub.y)
  spec swing = 2.0 * (F64(across) * x + F64(down) * y)
  claim (squared_distance(tip, pivot) - (F64(ground + crank * crank) - swing)).abs() <= 1e-9

  product_is_near(pivot.x - tip.x, F64(across) - x, pivot.x - tip.x, F64(across) - x)
  product_is_near(pivot.y - tip.y, F64(down) - y, pivot.y - tip.y, F64(down) - y)
}

proof fn rounded_swing_fits(
  room: Int,
  crank: Int,
  ground: Int,
  across: Int,
  down: Int,
  x: F64,
  y: F64,
) {
  require 1 <= room <= 600, 1 <= crank <= 12, -10 <= across <= 10, -10 <= down <= 10
  require ground == across * across + down * down, room * room > 4 * crank * crank * ground
  require x.abs() <= 40.0, y.abs() <= 40.0, (x * x + y * y - F64(crank) * F64(crank)).abs() <= 1e-10

  spec swing = 2.0 * (F64(across) * x + F64(down) * y)
  claim swing.abs() <= F64(room) - 0.0005

  // This is Lagrange's identity.
  spec cross = 2.0 * (F64(across) * y - F64(down) * x)
  spec widest = 4.0 * F64(crank) * F64(crank) * (F64(across) * F64(across) + F64(down) * F64(down))
  prove (swing * swing + cross * cross - widest).abs() <= 1e-6
  prove (widest - F64(4 * crank * crank * (across * across + down * down))).abs() <= 1e-6
  prove F64(4 * crank * crank * (across * across + down * down)) <= F64(room * room) - 0.99
  prove widest <= F64(room) * F64(room) - 0.9
  smaller_square_leaves_gap(swing.abs(), F64(room))
}

proof fn smaller_square_leaves_gap(small: F64, large: F64) {
  require 0.0 <= small <= 2000.0, 1.0 <= large <= 600.0, small * small <= large * large - 0.8
  claim small <= large - 0.0005
}

// These three sides make a triangle that's clearly not flat.
spec fn is_triangle(link: F64, rocker: F64, span: F64) -> Bool {
  0.01 <= span <= 24.0
    and span <= link + rocker - 5e-6
    and span >= link - rocker + 5e-6
    and span >= rocker - link + 5e-6
}

proof fn root_makes_triangle(
  link: Length,
  rocker: Length,
  middle: Int,
  swing: F64,
  span_squared: F64,
) {
  require 0 <= middle <= 600,
    swing.abs() <= 600.0,
    (span_squared - (F64(middle) - swing)).abs() <= 1e-9
  require swing.abs() <= F64((link + rocker) * (link + rocker) - middle) - 0.0005
  require swing.abs() <= F64(middle - (link - rocker) * (link - rocker)) - 0.0005
  claim is_triangle(F64(link), F64(rocker), span_squared.sqrt())

  root_keeps_clear(F64(link), F64(rocker), span_squared)
}

proof fn root_keeps_clear(link: F64, rocker: F64, span_squared: F64) {
  require 1.0 <= link <= 12.0, 1.0 <= rocker <= 12.0
  require span_squared >= (link - rocker) * (link - rocker) + 0.0004
  require span_squared <= (link + rocker) * (link + rocker) - 0.0004
  claim is_triangle(link, rocker, span_squared.sqrt())
}

spec fn leads_to(from: Point, direction: Point, distance: F64, to: Point) -> Bool {
  direction.is_direction()
    and (from.x + direction.x * distance - to.x).abs() <= 1e-13
    and (from.y + direction.y * distance - to.y).abs() <= 1e-13
}

proof fn direction_leads_there(from: Point, to: Point) {
  require from.is_within(50.0), to.is_within(50.0), 0.01 <= from.distance(to) <= 24.0

  claim leads_to(from, from.direction_to(to), from.distance(to), to)
}

// An elbow that's this far along the span, and this far to one side, is the link's length from one
// end and the rocker's from the other.
spec fn is_apex(link: F64, rocker: F64, span: F64, along: F64, aside: F64) -> Bool {
  along.abs() <= 12.0
    and 1e-4 <= aside.abs() <= 12.001
    and (along * along + aside * aside - link * link).abs() <= 1e-11
    and ((along - span) * (along - span) + aside * aside - rocker * rocker).abs() <= 1e-11
}

proof fn either_side_is_an_apex(link: F64, rocker: F64, span: F64) {
  require 1.0 <= link <= 12.0, 1.0 <= rocker <= 12.0, is_triangle(link, rocker, span)

  spec along = (link * link - rocker * rocker + span * span) / (2.0 * span)
  spec aside = (link * link - along * along).sqrt()
  claim aside > 0.0
  claim is_apex(link, rocker, span, along, aside)
  claim is_apex(link, rocker, span, along, -aside)

  prove along <= link - 5e-8
  prove along >= -link + 5e-8
  prove 1e-4 <= aside <= 12.001
}

proof fn elbow_measures(
  tip: Point,
  pivot: Point,
  forward: Point,
  link: F64,
  rocker: F64,
  span: F64,
  along: F64,
  aside: F64,
) {
  require tip.is_within(23.0), pivot.is_within(10.0), 1.0 <= link <= 12.0, 1.0 <= rocker <= 12.0
  require 0.01 <= span <= 24.0,
    leads_to(tip, forward, span, pivot),
    is_apex(link, rocker, span, along, aside)

  spec elbow = tip.moved(forward, along).moved(forward.turned_right(), aside)
  claim elbow.is_within(48.0)
  claim (squared_distance(tip, elbow) - link * link).abs() <= 2e-9
  claim (squared_distance(pivot, elbow) - rocker * rocker).abs() <= 1e-6
  claim if aside > 0.0 {
    rightness(elbow, tip, pivot) > 1e-7
  } else {
    rightness(elbow, tip, pivot) < -1e-7
  }

  moves_make_offsets(tip, pivot, forward, span, along, aside)
  offset_measures(tip, elbow, forward, along, aside)
  offset_measures(pivot, elbow, forward, along - span, aside)
  offset_is_rightward(tip, elbow, pivot, forward, span, along, aside)
}

proof fn spoon_measures(tip: Point, elbow: Point, link: F64, handle: F64) {
  require tip.is_within(23.0), elbow.is_within(48.0), 1.0 <= link <= 12.0, 1.0 <= handle <= 12.0
  require (squared_distance(tip, elbow) - link * link).abs() <= 2e-9

  spec direction = tip.direction_to(elbow)
  spec spoon = elbow.moved(direction, handle)
  claim spoon.is_within(61.0)
  claim (squared_distance(elbow, spoon) - handle * handle).abs() <= 1e-6
  claim (squared_distance(tip, spoon) - (link + handle) * (link + handle)).abs() <= 1e-6

  spec span = tip.distance(elbow)
  prove (span - link).abs() <= 1e-8
  direction_leads_there(tip, elbow)
  offset_measures(elbow, spoon, direction, handle, 0.0)
  offset_measures(tip, spoon, direction, span + handle, 0.0)
  near_lengths_have_near_squares(span + handle, link + handle)
}

// `to` is `along` ahead of `from`, and `aside` to its right.
spec fn is_offset(from: Point, to: Point, forward: Point, along: F64, aside: F64) -> Bool {
  from.is_within(70.0)
    and to.is_within(70.0)
    and forward.is_direction()
    and along.abs() <= 37.0
    and aside.abs() <= 13.0
    and (to.x - from.x - (forward.x * along - forward.y * aside)).abs() <= 1e-12
    and (to.y - from.y - (forward.y * along + forward.x * aside)).abs() <= 1e-12
}

proof fn moves_make_offsets(
  tip: Point,
  pivot: Point,
  forward: Point,
  span: F64,
  along: F64,
  aside: F64,
) {
  require tip.is_within(23.0), pivot.is_within(10.0), along.abs() <= 12.0, aside.abs() <= 12.001
  require 0.01 <= span <= 24.0, leads_to(tip, forward, span, pivot)

  spec elbow = tip.moved(forward, along).moved(forward.turned_right(), aside)
  claim elbow.is_within(48.0)
  claim is_offset(tip, pivot, forward, span, 0.0)
  claim is_offset(tip, elbow, forward, along, aside)
  claim is_offset(pivot, elbow, forward, along - span, aside)
}

proof fn offset_measures(from: Point, to: Point, forward: Point, along: F64, aside: F64) {
  require is_offset(from, to, forward, along, aside)
  claim (squared_distance(from, to) - (along * along + aside * aside)).abs() <= 1e-9

  spec x = forward.x * along - forward.y * aside
  spec y = forward.y * along + forward.x * aside
  product_is_near(to.x - from.x, x, to.x - from.x, x)
  product_is_near(to.y - from.y, y, to.y - from.y, y)
  prove (x * x + y * y - (along * along + aside * aside)).abs() <= 1e-10
}

proof fn offset_is_rightward(
  from: Point,
  spot: Point,
  to: Point,
  forward: Point,
  span: F64,
  along: F64,
  aside: F64,
) {
  require is_offset(from, spot, forward, along, aside), is_offset(from, to, forward, span, 0.0)
  claim (rightness(spot, from, to) - span * aside).abs() <= 1e-8

  spec x = forward.x * along - forward.y * aside
  spec y = forward.y * along + forward.x * aside
  product_is_near(to.x - from.x, forward.x * span, spot.y - from.y, y)
  product_is_near(to.y - from.y, forward.y * span, spot.x - from.x, x)
  prove (forward.x * span * y - forward.y * span * x - span * aside).abs() <= 1e-10
}

proof fn product_is_near(a: F64, near_a: F64, b: F64, near_b: F64) {
  require near_a.abs() <= 60.0, (a - near_a).abs() <= 2e-12
  require near_b.abs() <= 60.0, (b - near_b).abs() <= 2e-12
  claim (a * b - near_a * near_b).abs() <= 3e-10
}

proof fn near_lengths_have_near_squares(a: F64, b: F64) {
  require 0.0 <= b <= 24.0, (a - b).abs() <= 1.1e-8
  claim (a * a - b * b).abs() <= 6e-7
}
