import ./helpers { arrange, at, attackers_in_a_cup, cup_after, played, miss }
import ./pass { choices }

// Fern can score to the left, lose the ball to the right, or pass down to Gus.
fn sample() -> Game {
  reds = [at(1, 2), at(1, 5), at(9, 0)]
  Game.starting_at(arrange(:plain, reds, [at(4, 3), at(4, 0), at(4, 5)]))
}

fn Game.take_turn(edit self, direction: Direction) {
  @play(:run(Run { child: :jo, dx: -1, dy: 0 }))
  @play(:kick(direction))
}

test "a turn is one run and one kick, and then the defenders place one child" {
  var game = sample()
  (attacker, defender) = (Run { child: :jo, dx: 1, dy: 0 }, Run { child: :pip, dx: -1, dy: 0 })
  expect not game.allows(:kick(:down)) and not game.allows(:run(defender))
  game.play(:run(attacker))
  expect not game.allows(:run(attacker))
  game.play(:kick(:down))
  expect game.position.holder == :gus and game.team_to_move() == :blue
  expect not game.allows(:run(attacker)) and not game.allows(:take_back)
  game.play(:run(defender))
  expect game.phase == :running and game.kicks_left() == 3
}

test "a run can be taken back until the kick" {
  var game = sample()
  game.play(:run(Run { child: :jo, dx: 1, dy: 0 }))
  game.play(:take_back)
  expect game == sample()
}

test "staying put moves nobody and uses no kick, and is followed by one kick or by going back" {
  var game = sample()
  game.play(:stay_put)
  expect game.has_stayed_put() and game.position == sample().position and game.kicks_left() == 4
  run = Move.run(Run { child: :jo, dx: 1, dy: 0 })
  for move in [run, Move.stay_put, Move.stand_firm] { expect not game.allows(move) }
  expect played(game, :take_back) == sample() and not played(sample(), run).has_stayed_put()

  game.play(:kick(:down))
  expect game.position.holder == :gus and game.team_to_move() == :blue and game.kicks_left() == 3
  expect not game.allows(:stay_put) and not game.allows(:kick(:up))
}

test "an interception ends the attack, and the other team has the next" {
  var game = sample()
  game.take_turn(:right)
  expect game.phase == :attack_over and game.goals.is_empty()
  game.play(:play_on)
  expect game.team_to_move() == :blue and game.kicks_left() == 4
}

test "an attack ends with its fourth kick, even if that finds a teammate" {
  var game = sample()
  for _ in 0..4 {
    expect game.phase == :running
    game.take_turn(:down)
    game.play(:stand_firm)
  }

  expect game.phase == :attack_over
}

test "a goal counts for the kicker's team, and the third ends the match" {
  var game = sample()
  for goals in 1..=3 {
    game = Game { ..sample(), goals: game.goals }
    game.take_turn(:left)
    expect (game.score(:red), game.score(:blue)) == (goals, 0)
    expect game.allows(:play_on) == (goals < 3)
  }

  expect game.result() == :won(:red)
}

test "a cup's teams attack in the set order, from each round's line-up, and there's no ninth attack" {
  gluing = each(Gluing.all)
  var game = Game(gluing, cup: 7), starts = List.filled(1, game.position)
  for move in cup_after(gluing, 7, [miss; 8]).moves {
    expect game.allows(move) and not game.is_over()
    game.play(move)
    if move == :play_on { starts.push(game.position) }
  }

  expect starts == List.filled_by(8, i => start_of(gluing, 7, i / 2, attackers_in_a_cup[i]))
  expect game.result() == :drawn and played(game, :play_on) == game
}

test "a cup's card has each goal's kicks, and no move is allowed once it's won" {
  game = cup_after(each(Gluing.all), 9999, [4, 2, 3, miss, miss]).game()
  expect game.card.row(:red) == [:goal(4), :failed, :failed]
    and game.card.row(:blue) == [:goal(2), :goal(3)]
  expect game.result() == :won(:blue) and game.team_to_move() is none and not game.allows(:play_on)
}

// A slow model, which plays every kick from where everyone stands and after every run.
fn scores_in_a_turn(position: Position) -> Bool {
  options = [position] + position.runs(position.attackers()).map(run => position.after(run))
  options.any(option => choices(option).any(pass => pass.ending == :scored))
}

fn forces_a_goal_by_staying(start: Position) -> Bool {
  Direction.all.any(direction => {
    :received(receiver) = kick(start, direction).ending else return false
    next = start.held_by(receiver)
    scores_in_a_turn(next)
      and next.runs(next.defenders()).all(run => scores_in_a_turn(next.after(run)))
  })
}

fn start_of_attack(gluing: Gluing, number: CupNumber, attack: Int) -> Game {
  played(cup_after(gluing, number, List.filled(attack, miss)).game(), :play_on)
}

test "a cup's first turn needs a run just if staying put would force a goal" {
  set_time_limit(120s)

  // Each of these cups has one such round, counted from 0.
  (gluing, number, round) = each(
    (Gluing.plain, 22, 0),
    (Gluing.twisted_ends, 14, 3),
    (Gluing.twisted_sides, 262, 1),
    (Gluing.twisted_both, 56, 1),
  )
  for attack in 0..8 {
    game = start_of_attack(gluing, number, attack)
    expect forces_a_goal_by_staying(game.position) == (attack / 2 == round)
    expect game.allows(:stay_put) == (attack / 2 != round)
  }
}

test "such a line-up allows staying put in a later turn, and in a First to 3" {
  var game = Game(:plain, cup: 22)
  expect played(game, :stay_put) == game and Game.starting_at(game.position).allows(:stay_put)
  game.take_turn(:up)
  game.play(:stand_firm)
  expect game.kicks_left() == 3 and game.allows(:stay_put)
}
