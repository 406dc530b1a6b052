// Which kick a square means.
import ../rules/field { Direction, Point, Square }
import ../rules/goal
import ../rules/pass { Pass, choices, kick }
import ../rules/position { Position }

// A square can stand for several kicks, so its meanings are tried in the order that's numbered
// below. For a mouse or a finger, snapping.stet has already said which square is meant.
pub fn aim_at(position: Position, point: Point) -> Direction? {
  claim (result is none) == (point == position.ball().point())

  // The eight places round the ball each kick that way.
  claim every direction: Direction {
    point != position.ball().point().toward(direction, 1) or result == direction
  }

  // A true square that touches the ball's is where its kick starts, or else is on the way to a goal
  // or a teammate.
  claim if result is some(aimed) {
    chosen = kick(position, aimed)
    finds_goal_or_teammate =
      chosen.ending == :scored or (chosen.ending is :received(child) and child != position.holder)
    every direction: Direction {
      touching = position.ahead(direction, 1)
      point != touching.point()
        or chosen.square_at(1) == touching
        or (finds_goal_or_teammate and chosen.rolls_over(touching))
    }
  }

  // 1. The ball's own square lies in no direction, so a click on the kicker can't lose the ball.
  ball = position.ball()
  if point == ball.point() { return none }

  // 2. A place on a lane means the kick that's drawn there. But a kick that only comes back to the
  // kicker may get there by crossing the whole field. Whoever points just across a seam from the
  // ball means the short way, so that lane gives way to a kick that starts on the square.
  passes = choices(position)
  if passes.first_where(pass => is_on_lane(pass, point)) is some(lane) {
    if lane.ending != :received(position.holder) { return lane.direction }
    return (pass_starting_on(position, point) else lane).direction
  }

  // 3. Any copy of a teammate, the goal or a gold line means the shortest kick that gets there,
  // whichever way round it goes. That's what the advice tells people to point at.
  square = position.gluing.fold(point)
  arrivals = passes.filter(pass => is_target_of(pass, square))
  if arrivals.min_by(pass => pass.length) is some(shortest) { return shortest.direction }

  // 4. A true square across a seam from the ball means the kick that starts on it. It's drawn on
  // the far side of the field, so a kick toward it would go the opposite way.
  if pass_starting_on(position, point) is some(over) { return over.direction }

  // 5. Anywhere else means the kick that goes most nearly toward it.
  nearest =
    Direction.all.max_by(direction => progress(direction, point.x - ball.x, point.y - ball.y))
  nearest else panic("there are always eight directions")
}

// A place that's sure to mean just this kick, whoever stands where. A kick's button points at it.
pub fn point_for_kick(position: Position, direction: Direction) -> Point {
  claim aim_at(position, result) == direction

  position.ball().point().toward(direction, 1)
}

// Only the first step of a kick that's lost counts, so a gold line wins where it crosses that lane.
fn is_on_lane(pass: Pass, point: Point) -> Bool {
  // Of the eight places round the ball, each is on the lane of just its own kick.
  claim every direction: Direction {
    point != pass.position.ball().point().toward(direction, 1)
      or result == (pass.direction == direction)
  }

  claim if result {
    square = pass.position.gluing.fold(point)
    pass.square_at(1) == square or (pass.is_on_target() and pass.rolls_over(square))
  }

  last = if pass.is_on_target() { pass.length } else { 1 }
  any steps in 1..=last { pass.point_at(steps) == point }
}

fn is_target_of(pass: Pass, square: Square) -> Bool {
  claim if result and not goal.is_between_coats(square) {
    pass.is_on_target() and pass.rolls_over(square)
  }

  match pass.ending {
    :received(_) => pass.last_square() == square
    :scored => goal.is_between_coats(square) or pass.rolls_over(square)
    :intercepted(_) | :hit_coat | :ran_out => false
  }
}

// A pass whose first square is at this place on the true field.
fn pass_starting_on(position: Position, point: Point) -> Pass? {
  claim if result is some(pass) {
    pass == kick(position, pass.direction) and pass.square_at(1).point() == point
  }

  // No kick starts in the goal, since the box is round it.
  claim every direction: Direction {
    first = position.ahead(direction, 1)
    point != first.point()
      or (result is not none
        and position.gluing.fold(point) == first
        and not goal.is_between_coats(first))
  }

  claim every direction: Direction {
    point != position.ball().point().toward(direction, 1)
      or result is none
      or result == kick(position, direction)
  }

  choices(position).first_where(pass => pass.square_at(1).point() == point)
}

// How far an offset goes in a direction.
fn progress(direction: Direction, x: Int, y: Int) -> F64 {
  (dx, dy) = (F64(direction.dx), F64(direction.dy))
  (dx * F64(x) + dy * F64(y)) / (dx * dx + dy * dy).sqrt()
}
