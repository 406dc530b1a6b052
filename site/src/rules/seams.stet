// What it means to cross a seam, as a child on the field would see it: one square at a time, with
// no copies. None of this runs. It's what the straight lines of field.stet are proved against.
import ./field { Direction, Gluing, Point, Square, height, width }

spec data Ball { x: Int, y: Int, dx: Int, dy: Int }

// A ball that's past one end comes in at the other, and a twist swaps its top and bottom.
spec fn over_end(gluing: Gluing, ball: Ball) -> Ball {
  if 0 <= ball.x < width { return ball }
  x = if ball.x < 0 { width - 1 } else { 0 }
  if not gluing.twists_ends { return Ball { ..ball, x } }
  Ball { x, y: height - 1 - ball.y, dx: ball.dx, dy: -ball.dy }
}

// A ball that's past one side comes in at the other, and a twist swaps its left and right.
spec fn over_side(gluing: Gluing, ball: Ball) -> Ball {
  if 0 <= ball.y < height { return ball }
  y = if ball.y < 0 { height - 1 } else { 0 }
  if not gluing.twists_sides { return Ball { ..ball, y } }
  Ball { x: width - 1 - ball.x, y, dx: -ball.dx, dy: ball.dy }
}

spec fn stepped(gluing: Gluing, ball: Ball) -> Ball {
  over_side(gluing, over_end(gluing, Ball { ..ball, x: ball.x + ball.dx, y: ball.y + ball.dy }))
}

spec fn rolled(gluing: Gluing, from: Square, direction: Direction, steps: Int) -> Ball {
  if steps <= 0 {
    return Ball { x: from.x, y: from.y, dx: direction.dx, dy: direction.dy }
  }

  stepped(gluing, rolled(gluing, from, direction, steps - 1))
}

// How a ball that's at a point of the plane looks on the true field.
spec fn folded(gluing: Gluing, point: Point, direction: Direction) -> Ball {
  Ball {
    x: gluing.fold(point).x,
    y: gluing.fold(point).y,
    dx: if gluing.flips_x(point.tile()) { -direction.dx } else { direction.dx },
    dy: if gluing.flips_y(point.tile()) { -direction.dy } else { direction.dy },
  }
}

proof fn one_step_agrees(gluing: Gluing, point: Point, next: Point, direction: Direction) {
  require next.x == point.x + direction.dx and next.y == point.y + direction.dy
  claim folded(gluing, next, direction) == stepped(gluing, folded(gluing, point, direction))
}

// A straight line over the copies visits the same squares as a ball that crosses seam after seam.
pub proof fn crosses_each_seam(gluing: Gluing, from: Square, direction: Direction, steps: u8) {
  spec ball = rolled(gluing, from, direction, steps)
  spec square = gluing.along(from, direction, steps)
  claim square.x == ball.x and square.y == ball.y
  claim ball == folded(gluing, from.point().toward(direction, steps), direction)

  if steps > 0 {
    crosses_each_seam(gluing, from, direction, steps - 1)
    before = from.point().toward(direction, steps - 1)
    one_step_agrees(gluing, before, from.point().toward(direction, steps), direction)
  }
}

// Two squares touch if they're next to each other in a row or a column, or face each other across a
// seam. Meeting at a corner doesn't count.
pub spec fn touch(gluing: Gluing, a: Square, b: Square) -> Bool {
  (across, down) = ((a.x - b.x).abs(), (a.y - b.y).abs())
  rows_join = if gluing.twists_ends { a.y + b.y == height - 1 } else { down == 0 }
  columns_join = if gluing.twists_sides { a.x + b.x == width - 1 } else { across == 0 }
  across + down == 1 or (across == width - 1 and rows_join) or (down == height - 1 and columns_join)
}
