// A forecast is checked by playing the move, in positions that are drawn at random.
import random { Rng }
import ./chalk { passes_to_trace }
import ./rules/field { Direction, Gluing, Square, height, width }
import ./rules/helpers { cup_after, miss, play_at_random, played, safe_moves }
import ./rules/pass { choices }
import ./rules/threats { shots, line_toward }

test "the last turn's forecasts say what playing it does" (gluing: Gluing, seed: Int) {
  game = play_at_random(gluing, seed, safe_moves, now => now.is_last_turn()).game()
  kicker = game.position.holder.label
  var has_shot = false
  for run in game.position.runs(:red) {
    after_run = played(game, :run(run))
    var goals = 0
    for direction in Direction.all {
      after_kick = played(after_run, :kick(direction))
      goals += after_kick.score(:red)
      expect forecast(after_run, :kick(direction)).ends_with(", which ends the attack.")
        == (headline(after_kick) == "Out of kicks")
    }

    expect forecast(game, :run(run))
      == "With {run.child.label} here, {kicker} has {spelled(goals)}."
    if goals > 0 { has_shot = true }
  }

  stayed = played(game, :stay_put)
  scores_from_here =
    Direction.all.any(direction => played(stayed, :kick(direction)).score(:red) > 0)
  expect advice(game).starts_with("{kicker} can score from here.") == scores_from_here
  expect advice(game).starts_with("{kicker} has a shot!") == (has_shot and not scores_from_here)
}

fn spelled(count: Int) -> Text {
  match count {
    0 => "no shot"
    1 => "1 shot"
    else => "{count} shots"
  }
}

test "the defenders are told of as many shots as are drawn" (position: Position, choice: u8) {
  start = Game.starting_at(position.held_by(:fern))
  kicking = played(start, :run(start.position.runs(:red)[0]))
  for pass in choices(kicking.position) {
    :received(receiver) = pass.ending else continue
    game = played(kicking, :kick(pass.direction))
    expect headline(game) == "Blues: place a defender"
    drawn = shots(game.position).size
    expect advice(game).starts_with("{receiver.label} has {spelled(drawn)}")

    runs = game.position.runs(:blue)
    run = runs[Int(choice) % runs.size]
    left = shots(played(game, :run(run)).position).size
    expect forecast(game, :run(run))
      == "With {run.child.label} here, {receiver.label} has {spelled(left)}."
  }
}

// The Reds stand on one line to the goal, so whoever is at the back, Fern or Jo, has a decoy.
fn lined_up(gluing: Gluing, edit rng: Rng) -> Position {
  loop {
    squares = List.filled_by(4, _ => Square { x: rng.below(width), y: rng.below(height) })
    (back, direction) = (squares[0], Direction.all[rng.below(8)])
    middle = gluing.along(back, direction, 1 + rng.below(2))
    front = gluing.along(back, direction, 3 + rng.below(2))
    (fern, jo) = if rng.below(2) == 0 { (back, middle) } else { (middle, back) }
    everyone = [fern, front, jo, squares[1], squares[2], squares[3]]
    position = Position.arranged(gluing, :fern, everyone) else continue
    from_back = position.held_by(if fern == back { :fern } else { :jo })
    if line_toward(from_back, direction) is not none { return position }
  }
}

fn goals_now(position: Position) -> List<Direction> {
  Direction.all.filter(direction => kick(position, direction).ending == :scored)
}

fn goals_after_any_run(position: Position) -> List<Direction> {
  // The run can be left out.
  found = goals_now(position) + position.runs(:red).flat_map(run => goals_now(position.after(run)))
  Direction.all.filter(direction => found.has(direction))
}

fn gold(game: Game, preview: Intent?) -> List<Direction> {
  passes_to_trace(game, preview).filter(pass => pass.ending == :scored).map(pass => pass.direction)
}

// A slow model of the words and the gold lines for a run.
fn model_preview(game: Game, run: Run) -> (Text, List<Direction>) {
  (runner, after) = (run.child.label, game.position.after(run))
  left = if game.phase == :defending { goals_after_any_run(after) } else { goals_now(after) }
  about_holder = "With {runner} here, {after.holder.label} has {spelled(left.size)}."
  if game.phase == :defending or game.kicks_left() == 1 or not left.is_empty() {
    return (about_holder, left)
  }

  warning = if goals_after_any_run(game.position).is_empty() { "" } else { "{about_holder} " }
  if not choices(after).any(pass => pass.ending == :received(run.child)) {
    return ("{warning}No pass can reach {runner} here.", [])
  }

  next = goals_after_any_run(after.held_by(run.child))
  ("{warning}{runner} can take a pass here, and would have {spelled(next.size)}.", next)
}

test "all through an attack, the words and gold lines match a model" (gluing: Gluing, seed: Int) {
  var rng = random.new(seed)
  var game = Game.starting_at(lined_up(gluing, edit rng))
  while game.team_to_move() is some(team) {
    position = game.position
    offered = if game.phase is :kicking(_) {
      goals_now(position)
    } else {
      goals_after_any_run(position)
    }

    expect gold(game, none) == offered

    (said, holder) = (advice(game), position.holder.label)
    expect match game.phase {
      :defending => said.starts_with("{holder} has {spelled(offered.size)}")
      :running if not goals_now(position).is_empty() =>
        said == "{holder} can score from here. Stay put, and kick along a gold line."
      :running => said.starts_with("{holder} has a shot!") == (offered.size > 0)
      else => said.starts_with("{holder} can score.") == (offered.size > 0)
    }

    for run in position.runs(team) {
      if not game.allows(:run(run)) { continue }
      expect (forecast(game, :run(run)), gold(game, :run(run))) == model_preview(game, run)
    }

    moves = safe_moves(game)
    if moves.is_empty() { break }
    stays_put = game.phase == :running and rng.below(4) == 0
    game.play(if stays_put { :stay_put } else { moves[rng.below(moves.size)] })
  }
}

test "a cup ends with the first attack that makes its result certain, and the heading gives it" {
  set_time_limit(120s)
  cases: List<(List<Int>, Str)> = [
    ([miss, miss, miss, miss, miss, miss, miss, miss], "A 0–0 draw"),
    ([2, miss, miss, 3, 2], "Reds win 3–0!"),
    ([3, 3, 3, 3, 3, 3, 3, 2], "Reds win 4–4, on kicks!"),
    ([3, 3, 3, 3, 3, 3, 3, 3], "A 4–4 draw"),
    ([3, 3, 3, 3, 3, 3, 3, 4], "Blues win 4–4, on kicks!"),
    ([3, 3, 3, 3, 3, 3, 3, miss], "Blues win 4–3!"),
    ([4, 2, 3, miss, miss], "Blues win 2–1!"),
    ([3, 2, 3, miss, miss, miss, miss, 2], "A 2–2 draw"),
    ([3, 3, 4, 2, miss, miss, miss], "Reds win 2–2, on kicks!"),
  ]
  (i, gluing) = (each(0..cases.size), each(Gluing.all))
  (attacks, heading) = cases[i]
  var game = Game(gluing, cup: i + 1)
  for move in cup_after(gluing, i + 1, attacks).moves {
    expect game.allows(move) and time_left(game) != "Full time"
    game.play(move)
  }

  expect headline(game) == heading and time_left(game) == "Full time"
  expect not game.allows(:play_on)
}
