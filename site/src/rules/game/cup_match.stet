// What a cup adds to the turns of game.stet. Its line-ups are in cup.stet, and card.stet says who
// has won.
part of game

// This always holds of a cup, as one of `Game`'s claims.
spec fn keeps_to_cup(game: Game) -> Bool {
  attacks_in_cup_order(game)
    and card_is_up_to_date(game)
    and stops_with_the_card(game)
    and first_kick_cannot_score(game)
    and second_kick_can_be_saved(game)
}

// There are eight attacks at most: Reds, Blues, Blues, Reds, and the same again.
spec fn attacks_in_cup_order(game: Game) -> Bool {
  game.attack < 2 * rounds_per_cup
    and (game.position.holder.team == :red) == (game.attack % 4 is 0 | 3)
}

// The card has a mark for each attack that has ended, and agrees with the score.
spec fn card_is_up_to_date(game: Game) -> Bool {
  every team: Team {
    has_attacked = if team == game.position.holder.team {
      game.phase == :attack_over
    } else {
      game.attack % 2 == 1
    }

    game.card.row(team).size == game.attack / 2 + (if has_attacked { 1 } else { 0 })
      and game.card.goals(team) == goals_for(game.goals, team)
  }
}

// The cup stops as soon as the card has a result.
spec fn stops_with_the_card(game: Game) -> Bool {
  game.card.result() is none or game.phase == :attack_over
}

// The card takes this for granted of every attack.
spec fn first_kick_cannot_score(game: Game) -> Bool {
  not game.passes.is_empty() or match game.phase {
    :running => is_safe(game.position)
    :kicking(before_run) => is_safe(before_run)
      and every direction: Direction { kick(game.position, direction).ending != :scored }
    else => false
  }
}

// However an attack's first turn is played, the defenders can keep its second kick from scoring.
spec fn second_kick_can_be_saved(game: Game) -> Bool {
  match game.phase {
    :running if game.passes.is_empty() => is_fair(game.position)
    :kicking(before_run) if game.passes.is_empty() =>
      is_fair(before_run) and leaves_a_save(game.position)
    :defending if game.passes.size == 1 => has_a_save(game.position)
    else => true
  }
}

// In a few of a cup's line-ups, staying put in the first turn would force a goal.
pub fn Game.needs_a_run(self) -> Bool {
  @phase == :running
    and @cup is not none
    and @passes.is_empty()
    and not is_fair_without_a_run(@position)
}

pub fn Game.round(self) -> Round {
  require @cup is not none

  @attack / 2
}

// A cup's card only has a result once that's certain (card.stet), and then nobody can play on.
pub proof fn stops_at_the_result(game: Game, move: Move) {
  require game.cup is not none and game.card.result() is not none
  claim not game.allows(move)
}
