// What `Game.play` is proved against, and what follows from that. The page runs none of this.
part of game

// The order of play: what each move that's allowed does, and that it does nothing else.
spec fn leads_to(game: Game, move: Move, next: Game) -> Bool {
  is_same_attack = next.attack == game.attack
  is_unkicked = is_same_attack
    and next.passes == game.passes
    and next.goals == game.goals
    and next.card == game.card
  match move {
    :run(run) => {
      phase = if run.child.team == game.position.holder.team {
        Phase.kicking(game.position)
      } else {
        Phase.running
      }

      is_unkicked and next.phase == phase and next.position == game.position.after(run)
    }
    :stay_put =>
      is_unkicked and next.phase == :kicking(game.position) and next.position == game.position
    :take_back => is_unkicked and next.phase == :running and game.phase == :kicking(next.position)
    :stand_firm => is_unkicked and next.phase == :running and next.position == game.position
    :kick(direction) => is_same_attack and follows_kick(game, kick(game.position, direction), next)
    :play_on => next.attack == game.attack + 1
      and is_lined_up(next)
      and next.position.holder.team == game.next_attackers()
      and next.phase == :running
      and next.passes.is_empty()
      and next.goals == game.goals
      and next.card == game.card
  }
}

spec fn is_lined_up(game: Game) -> Bool {
  gluing = game.position.gluing
  game.position == match game.cup {
    some(number) => start_of(gluing, number, game.round(), game.position.holder.team)
    none => line_up.for_attack(gluing, game.attack)
  }
}

spec fn follows_kick(game: Game, pass: Pass, next: Game) -> Bool {
  goals = if pass.ending == :scored {
    game.goals + [Goal { build_up: game.passes, shot: pass }]
  } else {
    game.goals
  }

  if next.passes != game.passes + [pass] or next.goals != goals { return false }
  if pass.ending is :received(teammate) and game.kicks_left() > 1 {
    next.phase == :defending
      and next.position == game.position.held_by(teammate)
      and next.card == game.card
  } else {
    next.phase == :attack_over
      and next.position == game.position
      and is_marked(game, pass, next.card)
  }
}

// A goal takes every kick of its attack, including the shot.
spec fn is_marked(game: Game, last_kick: Pass, card: Card) -> Bool {
  if game.cup is none { return card == game.card }
  team = game.position.holder.team
  mark = card.row(team).last() else return false
  card.row(team) == game.card.row(team) + [mark]
    and card.row(team.other()) == game.card.row(team.other())
    and match mark {
      :goal(kicks) => last_kick.ending == :scored and kicks == game.passes.size + 1
      :failed => last_kick.ending != :scored
    }
}

// Staying put costs nothing, can only lead on to a kick, and can be taken back without a trace.
pub proof fn staying_put_is_free(game: Game, move: Move) {
  require game.allows(:stay_put)

  spec stayed = after_move(game, :stay_put)
  claim stayed.position == game.position and stayed.kicks_left() == game.kicks_left()
  claim stayed.has_stayed_put() and stayed.allows(move) == (move is :kick(_) | :take_back)
  claim identical(after_move(stayed, :take_back), game)
}

pub proof fn a_run_is_not_staying_put(game: Game, run: Run) {
  require game.allows(:run(run))
  claim not after_move(game, :run(run)).has_stayed_put()
}

fn after_move(game: Game, move: Move) -> Game {
  var next = copy game
  next.play(move)
  next
}
