// The shots that are on offer at each point of a turn, and the proofs that none is left out.
part of game

// The shots that the child with the ball has, as things stand.
pub fn Game.shots_on_offer(self) -> List<Pass> {
  claim if @phase is :kicking(_) {
    result == scoring_kicks(@position)
  } else {
    result == shots(@position)
  }

  if @phase is :kicking(_) { scoring_kicks(@position) } else { shots(@position) }
}

// Before the attackers' run, no shot is left out that it could make good.
pub proof fn offers_every_shot(game: Game, run: Run, direction: Direction) {
  require game.phase == :running and game.allows(:run(run))

  spec shot = kick(game.position.after(run), direction)

  require shot.ending == :scored

  claim game.shots_on_offer().has(Pass { ..shot, position: game.position })

  threats.no_shot_is_missed(game.position, run, direction)
  prove threats.is_shot(game.position, direction)
  prove threats.shot_directions(game.position).has(direction)
  prove any offered in shots(game.position) { offered.direction == direction }
  prove shots(game.position).has(Pass { ..shot, position: game.position })
}

// Nor is one left out that would score after staying put.
pub proof fn offers_every_standing_shot(game: Game, direction: Direction) {
  require game.phase is :running | :defending and kick(game.position, direction).ending == :scored
  claim any shot in game.shots_on_offer() { shot.direction == direction }

  threats.staying_adds_no_shot(game.position, direction)
  prove threats.shot_directions(game.position).has(direction)
}
