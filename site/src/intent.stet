// What someone means by pointing at a place. A copy of a square is as good as the square itself.
import ./rules/field { Direction, Point, Square }
import ./rules/game { Game }
import ./rules/goal
import ./rules/pass { Pass, choices }
import ./rules/position { Position, Run }
import ./rules/teams { Child }

pub type Mistake = has_ball(Child) | wrong_team(Child) | nobody_picked | in_box | too_far(Child)
pub type Intent = pick(Child) | run(Run) | kick(Direction) | mistake(Mistake)

pub fn intent_at(game: Game, picked: Child?, point: Point) -> Intent? {
  match game.phase {
    :running | :defending => run_intent(game, picked, game.position.gluing.fold(point))
    :kicking(_) => :kick(aim_at(game.position, point))
    :attack_over => none
  }
}

fn run_intent(game: Game, picked: Child?, square: Square) -> Intent {
  position = game.position
  if position.child_on(square) is some(child) {
    if game.team_to_move() != child.team { return :mistake(:wrong_team(child)) }
    return if child == position.holder { :mistake(:has_ball(child)) } else { :pick(child) }
  }

  runner = picked else return :mistake(:nobody_picked)
  if goal.is_in_box(square) { return :mistake(:in_box) }
  found = shortest_runs(position, runner).first_where(run => position.landing(run) == square)
  :run(found else return :mistake(:too_far(runner)))
}

// One run to each square that a child can reach, since some can be reached both ways round.
pub fn shortest_runs(position: Position, child: Child) -> List<Run> {
  var runs = Map<Square, Run>()
  for run in position.runs(child.team).sorted_by(run => run.steps()) {
    if run.child == child and not runs.has(position.landing(run)) {
      runs[position.landing(run)] = run
    }
  }

  runs.values()
}

// Pointing at a teammate or the goal finds a pass that gets there, whichever way round it goes.
// Pointing anywhere else kicks toward that place.
fn aim_at(position: Position, point: Point) -> Direction {
  square = position.gluing.fold(point)
  arrivals = choices(position).filter(pass => pass.is_on_target() and pass.last_square() == square)
  exact = arrivals.first_where(pass => pass.point_at(pass.length) == point)
  if (exact else arrivals.min_by(pass => pass.length)) is some(pass) { return pass.direction }

  ball = position.ball()
  nearest =
    Direction.all.max_by(direction => progress(direction, point.x - ball.x, point.y - ball.y))
  nearest else panic("there are always eight directions")
}

// How far an offset goes in a direction.
fn progress(direction: Direction, x: Int, y: Int) -> F64 {
  (dx, dy) = (F64(direction.dx), F64(direction.dy))
  (dx * F64(x) + dy * F64(y)) / (dx * dx + dy * dy).sqrt()
}
