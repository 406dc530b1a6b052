// A forecast is checked by playing the move, in positions that are drawn at random.
import random { Rng }
import ./rules/field { Direction, Gluing }
import ./rules/game { Move }
import ./rules/threats { open_shots }

fn played(game: Game, move: Move) -> Game {
  var next = copy game
  next.play(move)
  next
}

// Both teams run at random, and the attackers keep the ball until they have one kick left.
fn play_to_last_turn(gluing: Gluing, edit rng: Rng) -> Game {
  var game = Game(gluing)
  while game.kicks_left() > 1 or game.phase != :running {
    moves: List<Move> = if game.phase is :kicking(_) {
      choices(game.position)
        .filter(pass => pass.ending is :received(_))
        .map(pass => Move.kick(pass.direction))
    } else {
      team = game.team_to_move() else panic("the attackers lost the ball")
      game.position.runs(team).map(run => Move.run(run))
    }

    game = if moves.is_empty() { Game(gluing) } else { played(game, moves[rng.below(moves.size)]) }
  }

  game
}

test "the last turn's forecasts say what playing it does" (gluing: Gluing, seed: Int) {
  var rng = random.new(seed)
  game = play_to_last_turn(gluing, edit rng)
  kicker = game.position.holder.label
  var can_score = false
  for run in game.position.runs(:red) {
    after_run = played(game, :run(run))
    var goals = 0
    for direction in Direction.all {
      after_kick = played(after_run, :kick(direction))
      goals += after_kick.score(:red)
      expect forecast(after_run, :kick(direction)).ends_with(", which ends the attack.")
        == (headline(after_kick) == "Out of kicks")
    }

    expect forecast(game, :run(run))
      == "With {run.child.label} here, {kicker} has {spelled(goals)}."
    if goals > 0 { can_score = true }
  }

  expect advice(game).starts_with("{kicker} has a shot!") == can_score
}

fn spelled(count: Int) -> Text {
  match count {
    0 => "no shot"
    1 => "1 shot"
    else => "{count} shots"
  }
}

test "the defenders are told of as many shots as are drawn" (position: Position, choice: u8) {
  start = Game.starting_at(position.held_by(:fern))
  kicking = played(start, :run(start.position.runs(:red)[0]))
  for pass in choices(kicking.position) {
    :received(receiver) = pass.ending else continue
    game = played(kicking, :kick(pass.direction))
    expect headline(game) == "Blues: place a defender"
    drawn = open_shots(game.position).size
    expect advice(game).starts_with("{receiver.label} has {spelled(drawn)}")

    runs = game.position.runs(:blue)
    run = runs[Int(choice) % runs.size]
    left = open_shots(played(game, :run(run)).position).size
    expect forecast(game, :run(run))
      == "With {run.child.label} here, {receiver.label} has {spelled(left)}."
  }
}
