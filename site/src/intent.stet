// What someone means by pointing at a place. A copy of a square is as good as the square itself.
import ./drawing/plane { Spot, fold_from, fold_spot, middle_of, tiles_between }
import ./rules/field { Direction, Point, Square, height, width }
import ./rules/game { Game }
import ./rules/goal
import ./rules/pass { Pass, choices, kick, longest_pass, scoring_kicks }
import ./rules/position { Position, Run }
import ./rules/teams { Child }

// A place this near a gold line, in squares, counts as on it.
const line_reach = 1.0 / 3.0

// These are all the fields that a kick can get to.
const tiles_in_range = tiles_between(
  Point { x: -longest_pass, y: -longest_pass }.tile(),
  Point { x: width - 1 + longest_pass, y: height - 1 + longest_pass }.tile(),
)

pub type Mistake =
  | picked_holder(Child)  // It's time to run, which the child with the ball can't do.
  | wrong_team(Child)
  | nobody_picked
  | in_box
  | too_far(Child)
  | aimed_at_holder(Child)  // It's time to kick, and the ball's own square lies in no direction.

pub type Intent = pick(Child) | run(Run) | kick(Direction) | mistake(Mistake)

pub fn intent_at(game: Game, picked: Child?, point: Point) -> Intent? {
  // Whichever copy is pointed at, it's the true square that a child is picked on or runs to.
  spec square = game.position.gluing.fold(point)
  claim match result {
    some(:pick(child)) => game.position.square_of(child) == square
      and game.team_to_move() == child.team
      and child != game.position.holder
    some(:run(run)) =>
      picked == run.child and game.position.allows(run) and game.position.landing(run) == square
    some(:kick(direction)) => game.allows(:kick(direction))
    some(:mistake(:aimed_at_holder(child))) =>
      game.phase is :kicking(_) and child == game.position.holder
    some(:mistake(_)) => game.phase is :running | :defending
    none => game.phase == :attack_over
  }

  // When it's time to kick, every place makes one but the ball's own square on the true field.
  claim (result is some(:kick(_)))
    == (game.phase is :kicking(_) and point != game.position.ball().point())

  // No run that's allowed is refused.
  claim every run: Run {
    if picked == run.child and game.allows(:run(run)) and game.position.landing(run) == square {
      result is some(:run(_))
    }
  }

  match game.phase {
    :running | :defending => run_intent(game, picked, game.position.gluing.fold(point))
    :kicking(_) if point == game.position.ball().point() =>
      :mistake(:aimed_at_holder(game.position.holder))
    :kicking(_) => :kick(aim_at(game.position, point))
    :attack_over => none
  }
}

fn run_intent(game: Game, picked: Child?, square: Square) -> Intent {
  position = game.position
  if position.child_on(square) is some(child) {
    if game.team_to_move() != child.team { return :mistake(:wrong_team(child)) }
    return if child == position.holder { :mistake(:picked_holder(child)) } else { :pick(child) }
  }

  runner = picked else return :mistake(:nobody_picked)
  if goal.is_in_box(square) { return :mistake(:in_box) }
  found = shortest_runs(position, runner).first_where(run => position.landing(run) == square)
  :run(found else return :mistake(:too_far(runner)))
}

// One run to each square that a child can reach, since some can be reached both ways round.
pub fn shortest_runs(position: Position, child: Child) -> List<Run> {
  claim every run in result { run.child == child and position.allows(run) }
  claim every run in position.runs(child.team) {
    run.child != child or any kept in result { position.landing(kept) == position.landing(run) }
  }

  var runs = Map<Square, Run>()
  by_length = position.runs(child.team).sorted_by(run => run.steps())
  for i, run in by_length {
    invariant every square, kept in runs { position.landing(kept) == square }
    invariant every seen in by_length[..i] {
      seen.child != child or runs.has(position.landing(seen))
    }

    if run.child == child and not runs.has(position.landing(run)) {
      runs[position.landing(run)] = run
    }
  }

  runs.values()
}

// The square, or the copy of one, that a place stands for. A diagonal gold line brushes the corners
// of squares that its shot doesn't roll over, so a place by it goes to the nearest one that it
// does.
pub fn point_meant(game: Game, spot: Spot) -> Point {
  // No part of the ball's square, or of a copy of it, is taken for another square.
  claim if game.position.gluing.fold(spot.point()) == game.position.ball() {
    result == spot.point()
  }

  (position, own) = (game.position, spot.point())
  if game.phase is not :kicking(_) or position.gluing.fold(own) == position.ball() { return own }

  shots = scoring_kicks(position).filter(shot => is_by_line(shot, spot))
  around = [own] + Direction.all.map(direction => own.toward(direction, 1))
  on_line = around.filter(point => shots.any(shot => rolls_over(shot, position.gluing.fold(point))))
  on_line.min_by(point => spot.distance_to(middle_of(point))) else own
}

// Any copy of the line will do, so it's laid over the true field from each field that it may cross.
fn is_by_line(shot: Pass, spot: Spot) -> Bool {
  gluing = shot.position.gluing
  (start, end) = (middle_of(shot.point_at(0)), middle_of(shot.point_at(shot.length)))
  here = fold_spot(gluing, spot)
  tiles_in_range.any(tile => {
    (from, to) = (fold_from(gluing, tile, start), fold_from(gluing, tile, end))
    here.distance_to_line(from, to) <= line_reach
  })
}

fn rolls_over(pass: Pass, square: Square) -> Bool {
  any steps in 1..=pass.length { pass.square_at(steps) == square }
}

// Where an arrow key points, when its cursor is on a square.
pub fn point_keyed(game: Game, from: Square, direction: Direction) -> Point {
  // The cursor crosses the seams as a child would.
  claim game.position.gluing.fold(result) == game.position.gluing.along(from, direction, 1)

  // At the kick, one key from the ball aims that way.
  claim if game.phase is :kicking(_) and from == game.position.ball() {
    intent_at(game, none, result) == :kick(direction)
  }

  // Across a seam, the true square may mean another kick, but its copy beside the ball can't.
  next = from.point().toward(direction, 1)
  is_aiming = game.phase is :kicking(_) and from == game.position.ball()
  if is_aiming { next } else { game.position.gluing.fold(next).point() }
}

// Pointing at a teammate, the goal or a gold line finds a pass that gets there, whichever way round
// it goes. Any other true square that a kick starts on means that kick, even across a seam.
// Pointing anywhere else kicks toward that place.
fn aim_at(position: Position, point: Point) -> Direction {
  // The eight places round the ball each kick that way.
  claim every direction: Direction {
    point != position.ball().point().toward(direction, 1) or result == direction
  }

  // A true square that touches the ball's is where its kick starts, or else is on the way to a goal
  // or a teammate.
  spec chosen = kick(position, result)
  spec finds_goal_or_teammate =
    chosen.ending == :scored or (chosen.ending is :received(child) and child != position.holder)
  claim every direction: Direction {
    touching = position.ahead(direction, 1)
    point != touching.point()
      or chosen.square_at(1) == touching
      or (finds_goal_or_teammate and rolls_over(chosen, touching))
  }

  found = pass_through(position, point)
  if found is some(pass) and pass.ending != :received(position.holder) { return pass.direction }
  if (pass_starting_on(position, point) else found) is some(pass) { return pass.direction }

  ball = position.ball()
  nearest =
    Direction.all.max_by(direction => progress(direction, point.x - ball.x, point.y - ball.y))
  nearest else panic("there are always eight directions")
}

// The pass that has a place on its lane, or else the shortest that has that square as its target.
fn pass_through(position: Position, point: Point) -> Pass? {
  spec square = position.gluing.fold(point)
  claim if result is some(pass) { pass == kick(position, pass.direction) }
  claim if result is some(pass) and not goal.is_between_coats(square) {
    pass.square_at(1) == square or (pass.is_on_target() and rolls_over(pass, square))
  }

  claim every direction: Direction {
    point != position.ball().point().toward(direction, 1) or result == kick(position, direction)
  }

  passes = choices(position)
  exact = passes.first_where(pass => is_on_lane(pass, point))
  arrivals = passes.filter(pass => is_target_of(pass, position.gluing.fold(point)))
  exact else arrivals.min_by(pass => pass.length)
}

// A pass whose first square is at this place on the true field.
fn pass_starting_on(position: Position, point: Point) -> Pass? {
  claim if result is some(pass) {
    pass == kick(position, pass.direction) and pass.square_at(1).point() == point
  }

  // No kick starts in the goal, since the box is round it.
  claim every direction: Direction {
    first = position.ahead(direction, 1)
    point != first.point()
      or (result is not none
        and position.gluing.fold(point) == first
        and not goal.is_between_coats(first))
  }

  claim every direction: Direction {
    point != position.ball().point().toward(direction, 1)
      or result is none
      or result == kick(position, direction)
  }

  choices(position).first_where(pass => pass.square_at(1).point() == point)
}

// Only the first step of a kick that's lost counts, so a gold line wins where it crosses that lane.
fn is_on_lane(pass: Pass, point: Point) -> Bool {
  // Of the eight places round the ball, each is on the lane of just its own kick.
  claim every direction: Direction {
    point != pass.position.ball().point().toward(direction, 1)
      or result == (pass.direction == direction)
  }

  claim if result {
    square = pass.position.gluing.fold(point)
    pass.square_at(1) == square or (pass.is_on_target() and rolls_over(pass, square))
  }

  last = if pass.is_on_target() { pass.length } else { 1 }
  any steps in 1..=last { pass.point_at(steps) == point }
}

fn is_target_of(pass: Pass, square: Square) -> Bool {
  claim if result and not goal.is_between_coats(square) {
    pass.is_on_target() and rolls_over(pass, square)
  }

  match pass.ending {
    :received(_) => pass.last_square() == square
    :scored => goal.is_between_coats(square) or rolls_over(pass, square)
    :intercepted(_) | :hit_coat | :ran_out => false
  }
}

// How far an offset goes in a direction.
fn progress(direction: Direction, x: Int, y: Int) -> F64 {
  (dx, dy) = (F64(direction.dx), F64(direction.dy))
  (dx * F64(x) + dy * F64(y)) / (dx * dx + dy * dy).sqrt()
}
