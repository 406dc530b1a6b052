// Lays an attack out on the plane, so that each pass is a straight line from where the last ended.
import ./field { Point, Tile }
import ./game { Goal }
import ./pass { Length, Pass, longest_pass }

// A pass as it looks from the copy of the field that it starts in.
pub data Leg { pass: Pass, tile: Tile }

pub fn Leg.point_at(self, steps: Int) -> Point {
  (gluing, direction) = (@pass.position.gluing, @pass.direction)
  start = gluing.image(@pass.position.ball(), @tile)
  (x, y) = (direction.dx * steps, direction.dy * steps)
  Point {
    x: if gluing.flips_x(@tile) { start.x - x } else { start.x + x },
    y: if gluing.flips_y(@tile) { start.y - y } else { start.y + y },
  }
}

pub fn Leg.start(self) -> Point { @point_at(0) }
pub fn Leg.end(self) -> Point { @point_at(@pass.length) }

// An unrolled pass goes over copies of just the squares that the real one did.
pub proof fn retraces_the_pass(leg: Leg, steps: Int) {
  require 0 <= steps <= longest_pass
  claim leg.pass.position.gluing.fold(leg.point_at(steps)) == leg.pass.square_at(steps)
}

// Each step of a leg is the same as its first, even where the real pass was mirrored by a seam.
pub proof fn is_straight(leg: Leg, steps: Length) {
  spec (from, to) = (leg.point_at(steps - 1), leg.point_at(steps))
  claim to.x - from.x == leg.point_at(1).x - leg.start().x
  claim to.y - from.y == leg.point_at(1).y - leg.start().y
}

pub fn unroll(passes: [Pass]) -> List<Leg> {
  claim result.map(leg => leg.pass) == passes

  // The first leg starts on the true field, and each other in the copy where the last one ended.
  claim passes.is_empty() or result[0].tile == Tile { column: 0, row: 0 }
  claim every i in 1..result.size { result[i].tile == result[i - 1].end().tile() }

  var legs = List<Leg>(), tile = Tile { column: 0, row: 0 }
  for pass in passes {
    invariant if legs.last() is some(last) { tile == last.end().tile() }
    invariant (legs.first()?.tile else tile) == Tile { column: 0, row: 0 }

    leg = Leg { pass, tile }
    tile = leg.end().tile()
    legs.push(leg)
  }

  legs
}

// In any goal's replay, each line starts at the very point where the last one ended.
pub proof fn legs_join(goal: Goal, i: Int) {
  spec legs = unroll(goal.passes())

  require 1 <= i < legs.size

  claim legs[i].start() == legs[i - 1].end()

  retraces_the_pass(legs[i - 1], legs[i - 1].pass.length)
  field.appears_once(legs[i].pass.position.gluing, legs[i].start(), legs[i - 1].end())
}

// The copy that the ball is in at the start, and after each of its first steps.
pub fn Leg.tiles(self, steps: Int) -> List<Tile> {
  List.filled_by(steps + 1, step => @point_at(step).tile())
}
