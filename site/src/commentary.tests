// A forecast is checked by playing the move, in positions that are drawn at random.
import random { Rng }
import ./rules/field { Direction, Gluing }
import ./rules/game { Move }

fn played(game: Game, move: Move) -> Game {
  var next = copy game
  next.play(move)
  next
}

// Both teams run at random, and the attackers keep the ball until they have one kick left.
fn play_to_last_turn(gluing: Gluing, edit rng: Rng) -> Game {
  var game = Game(gluing)
  while game.kicks_left() > 1 or game.phase != :running {
    moves: List<Move> = if game.phase is :kicking(_) {
      choices(game.position)
        .filter(pass => pass.ending is :received(_))
        .map(pass => Move.kick(pass.direction))
    } else {
      team = game.team_to_move() else panic("the attackers lost the ball")
      game.position.runs(team).map(run => Move.run(run))
    }

    game = if moves.is_empty() { Game(gluing) } else { played(game, moves[rng.below(moves.size)]) }
  }

  game
}

test "the last turn's forecasts say what playing it does" (gluing: Gluing, seed: Int) {
  var rng = random.new(seed)
  game = play_to_last_turn(gluing, edit rng)
  kicker = game.position.holder.label
  var can_score = false
  for run in game.position.runs(:red) {
    after_run = played(game, :run(run))
    var goals = 0
    for direction in Direction.all {
      after_kick = played(after_run, :kick(direction))
      goals += after_kick.score(:red)
      expect forecast(after_run, :kick(direction)).ends_with(", which ends the attack.")
        == (headline(after_kick) == "Out of kicks")
    }

    count = match goals {
      0 => "no shot"
      1 => "1 shot"
      else => "{goals} shots"
    }

    expect forecast(game, :run(run)) == "With {run.child.label} here, {kicker} has {count}."
    if goals > 0 { can_score = true }
  }

  expect advice(game).starts_with("{kicker} has a shot!") == can_score
}
