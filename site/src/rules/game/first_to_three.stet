// What a First to 3 adds to the turns of game.stet. Its line-ups are in line_up.stet.
part of game

pub const goals_to_win = 3

// This always holds of a First to 3, as one of `Game`'s claims.
spec fn keeps_to_first_to_three(game: Game) -> Bool {
  attacks_by_turns(game) and stops_at_third_goal(game)
}

// The teams attack by turns, and the Reds go first.
spec fn attacks_by_turns(game: Game) -> Bool {
  (game.position.holder.team == :red) == (game.attack % 2 == 0)
}

// The match stops as soon as a team has its third goal.
spec fn stops_at_third_goal(game: Game) -> Bool {
  (reds, blues) = (goals_for(game.goals, :red), goals_for(game.goals, :blue))
  max(reds, blues) <= goals_to_win
    and min(reds, blues) < goals_to_win
    and (max(reds, blues) < goals_to_win or game.phase == :attack_over)
}

fn Game.first_to_three_result(self) -> Result? {
  :won(try Team.all.first_where(team => @score(team) >= goals_to_win))
}
