// Where the children and the ball are drawn, at rest and while a move plays out.
import ./drawing/plane { Spot, fold_spot, middle_of }
import ./drawing/trails { spot_along }
import ./rules/field { Square }
import ./rules/game { Game, Move }
import ./rules/pass { Pass, kick }
import ./rules/position { Position }
import ./rules/teams { Child }

const at_feet = Spot { x: 0.26, y: 0.28 }

// `outcome` is the position that the move leads to, and `fraction` goes from 0 to 1.
pub data Motion { move: Move, outcome: Position, fraction: F64 }

pub fn time_for(position: Position, move: Move) -> Duration {
  match move {
    :run(run) => 250ms + 70ms * run.steps()
    :kick(direction) => flight_time(kick(position, direction))
    :play_on => 700ms
    :stay_put | :take_back | :stand_firm => 0ms
  }
}

pub fn flight_time(pass: Pass) -> Duration { 350ms + 100ms * pass.length }

pub fn eased(fraction: F64) -> F64 { fraction * fraction * (3.0 - 2.0 * fraction) }

pub fn child_spot(position: Position, motion: Motion?, child: Child) -> Spot {
  start = middle_of(position.square_of(child).point())
  Motion { move, outcome, fraction } = motion else return start
  end = if move is :run(run) and run.child == child {
    position.end_of(run)
  } else {
    outcome.square_of(child).point()
  }

  fold_spot(position.gluing, start.toward(middle_of(end), eased(fraction)))
}

pub fn ball_spot(game: Game, motion: Motion?) -> Spot {
  square = game.passes.last()?.last_square() else game.position.ball()
  start = resting_spot(game.position, square)
  Motion { move, outcome, fraction } = motion else return start
  if move is :kick(direction) { return flying_spot(kick(game.position, direction), fraction) }
  start.toward(resting_spot(outcome, outcome.ball()), eased(fraction))
}

// The ball rolls along the middle of the squares, except as it leaves or reaches someone's feet.
pub fn flying_spot(pass: Pass, fraction: F64) -> Spot {
  steps = F64(pass.length) * fraction
  leaving = at_feet * max(0.0, 1.0 - steps)
  arriving = offset_on(pass.position, pass.last_square()) * max(0.0, steps + 1.0 - F64(pass.length))
  fold_spot(pass.position.gluing, spot_along(pass, steps)) + leaving + arriving
}

fn resting_spot(position: Position, square: Square) -> Spot {
  middle_of(square.point()) + offset_on(position, square)
}

fn offset_on(position: Position, square: Square) -> Spot {
  if position.child_on(square) is none { Spot {} } else { at_feet }
}
