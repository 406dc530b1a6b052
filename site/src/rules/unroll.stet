// Lays an attack out on the plane, so that each pass is a straight line from where the last ended.
import ./field { Point, Tile }
import ./pass { Pass, longest_pass }

// A pass as it looks from the copy of the field that it starts in.
pub data Leg { pass: Pass, tile: Tile }

pub fn Leg.point_at(self, steps: Int) -> Point {
  (gluing, direction) = (@pass.position.gluing, @pass.direction)
  start = gluing.image(@pass.position.ball(), @tile)
  (x, y) = (direction.dx * steps, direction.dy * steps)
  Point {
    x: if gluing.flips_x(@tile) { start.x - x } else { start.x + x },
    y: if gluing.flips_y(@tile) { start.y - y } else { start.y + y },
  }
}

pub fn Leg.start(self) -> Point { @point_at(0) }
pub fn Leg.end(self) -> Point { @point_at(@pass.length) }

// An unrolled pass goes over copies of just the squares that the real one did.
pub proof fn retraces_the_pass(leg: Leg, steps: Int) {
  require 0 <= steps <= longest_pass
  claim leg.pass.position.gluing.fold(leg.point_at(steps)) == leg.pass.square_at(steps)
}

pub fn unroll(passes: [Pass]) -> List<Leg> {
  claim result.map(leg => leg.pass) == passes

  var legs = List<Leg>(), tile = Tile { column: 0, row: 0 }
  for pass in passes {
    leg = Leg { pass, tile }
    tile = leg.end().tile()
    legs.push(leg)
  }

  legs
}

// The copy that the ball is in at the start, and after each of its first steps.
pub fn Leg.tiles(self, steps: Int) -> List<Tile> {
  List.filled_by(steps + 1, step => @point_at(step).tile())
}
