// Which kick a square means.
import ../rules/field { Direction, Point, Square }
import ../rules/goal
import ../rules/pass { Pass, choices, kick }
import ../rules/position { Position }

// Pointing at a teammate, the goal or a gold line finds a pass that gets there, whichever way round
// it goes. Any other true square that a kick starts on means that kick, even across a seam.
// Pointing anywhere else kicks toward that place.
pub fn aim_at(position: Position, point: Point) -> Direction {
  // The eight places round the ball each kick that way.
  claim every direction: Direction {
    point != position.ball().point().toward(direction, 1) or result == direction
  }

  // A true square that touches the ball's is where its kick starts, or else is on the way to a goal
  // or a teammate.
  spec chosen = kick(position, result)
  spec finds_goal_or_teammate =
    chosen.ending == :scored or (chosen.ending is :received(child) and child != position.holder)
  claim every direction: Direction {
    touching = position.ahead(direction, 1)
    point != touching.point()
      or chosen.square_at(1) == touching
      or (finds_goal_or_teammate and chosen.rolls_over(touching))
  }

  found = pass_through(position, point)
  if found is some(pass) and pass.ending != :received(position.holder) { return pass.direction }
  if (pass_starting_on(position, point) else found) is some(pass) { return pass.direction }

  ball = position.ball()
  nearest =
    Direction.all.max_by(direction => progress(direction, point.x - ball.x, point.y - ball.y))
  nearest else panic("there are always eight directions")
}

// The pass that has a place on its lane, or else the shortest that has that square as its target.
fn pass_through(position: Position, point: Point) -> Pass? {
  spec square = position.gluing.fold(point)
  claim if result is some(pass) { pass == kick(position, pass.direction) }
  claim if result is some(pass) and not goal.is_between_coats(square) {
    pass.square_at(1) == square or (pass.is_on_target() and pass.rolls_over(square))
  }

  claim every direction: Direction {
    point != position.ball().point().toward(direction, 1) or result == kick(position, direction)
  }

  passes = choices(position)
  exact = passes.first_where(pass => is_on_lane(pass, point))
  arrivals = passes.filter(pass => is_target_of(pass, position.gluing.fold(point)))
  exact else arrivals.min_by(pass => pass.length)
}

// A pass whose first square is at this place on the true field.
fn pass_starting_on(position: Position, point: Point) -> Pass? {
  claim if result is some(pass) {
    pass == kick(position, pass.direction) and pass.square_at(1).point() == point
  }

  // No kick starts in the goal, since the box is round it.
  claim every direction: Direction {
    first = position.ahead(direction, 1)
    point != first.point()
      or (result is not none
        and position.gluing.fold(point) == first
        and not goal.is_between_coats(first))
  }

  claim every direction: Direction {
    point != position.ball().point().toward(direction, 1)
      or result is none
      or result == kick(position, direction)
  }

  choices(position).first_where(pass => pass.square_at(1).point() == point)
}

// Only the first step of a kick that's lost counts, so a gold line wins where it crosses that lane.
fn is_on_lane(pass: Pass, point: Point) -> Bool {
  // Of the eight places round the ball, each is on the lane of just its own kick.
  claim every direction: Direction {
    point != pass.position.ball().point().toward(direction, 1)
      or result == (pass.direction == direction)
  }

  claim if result {
    square = pass.position.gluing.fold(point)
    pass.square_at(1) == square or (pass.is_on_target() and pass.rolls_over(square))
  }

  last = if pass.is_on_target() { pass.length } else { 1 }
  any steps in 1..=last { pass.point_at(steps) == point }
}

fn is_target_of(pass: Pass, square: Square) -> Bool {
  claim if result and not goal.is_between_coats(square) {
    pass.is_on_target() and pass.rolls_over(square)
  }

  match pass.ending {
    :received(_) => pass.last_square() == square
    :scored => goal.is_between_coats(square) or pass.rolls_over(square)
    :intercepted(_) | :hit_coat | :ran_out => false
  }
}

// How far an offset goes in a direction.
fn progress(direction: Direction, x: Int, y: Int) -> F64 {
  (dx, dy) = (F64(direction.dx), F64(direction.dy))
  (dx * F64(x) + dy * F64(y)) / (dx * dx + dy * dy).sqrt()
}
