// What someone means by pointing at a place. A copy of a square is as good as the square itself.
import ./aiming/choice { aim_at }
import ./rules/field { Direction, Point, Square }
import ./rules/game { Game }
import ./rules/goal
import ./rules/position { Position, Run }
import ./rules/teams { Child }

pub type Mistake =
  | picked_holder(Child)  // It's time to run, which the child with the ball can't do.
  | wrong_team(Child)
  | nobody_picked
  | in_box
  | too_far(Child)
  | aimed_at_holder(Child)  // It's time to kick, and the ball's own square lies in no direction.

pub type Intent = pick(Child) | run(Run) | kick(Direction) | mistake(Mistake)

pub fn intent_at(game: Game, picked: Child?, point: Point) -> Intent? {
  // Whichever copy is pointed at, it's the true square that a child is picked on or runs to.
  spec square = game.position.gluing.fold(point)
  claim match result {
    some(:pick(child)) => game.position.square_of(child) == square
      and game.team_to_move() == child.team
      and child != game.position.holder
    some(:run(run)) =>
      picked == run.child and game.position.allows(run) and game.position.landing(run) == square
    some(:kick(direction)) => game.allows(:kick(direction))
    some(:mistake(:aimed_at_holder(child))) =>
      game.phase is :kicking(_) and child == game.position.holder
    some(:mistake(_)) => game.phase is :running | :defending
    none => game.phase == :attack_over
  }

  // When it's time to kick, every place makes one but the ball's own square on the true field.
  claim (result is some(:kick(_)))
    == (game.phase is :kicking(_) and point != game.position.ball().point())

  // No run that's allowed is refused.
  claim every run: Run {
    if picked == run.child and game.allows(:run(run)) and game.position.landing(run) == square {
      result is some(:run(_))
    }
  }

  match game.phase {
    :running | :defending => run_intent(game, picked, game.position.gluing.fold(point))
    :kicking(_) => match aim_at(game.position, point) {
      some(direction) => :kick(direction)
      none => :mistake(:aimed_at_holder(game.position.holder))
    }
    :attack_over => none
  }
}

fn run_intent(game: Game, picked: Child?, square: Square) -> Intent {
  position = game.position
  if position.child_on(square) is some(child) {
    if game.team_to_move() != child.team { return :mistake(:wrong_team(child)) }
    return if child == position.holder { :mistake(:picked_holder(child)) } else { :pick(child) }
  }

  runner = picked else return :mistake(:nobody_picked)
  if goal.is_in_box(square) { return :mistake(:in_box) }
  found = shortest_runs(position, runner).first_where(run => position.landing(run) == square)
  :run(found else return :mistake(:too_far(runner)))
}

// One run to each square that a child can reach, since some can be reached both ways round.
pub fn shortest_runs(position: Position, child: Child) -> List<Run> {
  claim every run in result { run.child == child and position.allows(run) }
  claim every run in position.runs(child.team) {
    run.child != child or any kept in result { position.landing(kept) == position.landing(run) }
  }

  var runs = Map<Square, Run>()
  by_length = position.runs(child.team).sorted_by(run => run.steps())
  for i, run in by_length {
    invariant every square, kept in runs { position.landing(kept) == square }
    invariant every seen in by_length[..i] {
      seen.child != child or runs.has(position.landing(seen))
    }

    if run.child == child and not runs.has(position.landing(run)) {
      runs[position.landing(run)] = run
    }
  }

  runs.values()
}
