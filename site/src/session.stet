// The match that's being played.
import ./frames { animate }
import ./motion { Motion, time_for }
import ./rules/field { Gluing }
import ./rules/game { Game, Move }

pub var game = Game(:twisted_ends)
pub var is_setting_up = true

// The move that's playing out. It isn't part of `game` until it ends, so the score can't give it
// away.
pub var under_way: Motion? = none

pub live awaits_person =
  not @is_setting_up and @under_way is none and @game.team_to_move() is not none

pub fn set_up() { @is_setting_up = true }

pub fn kick_off(gluing: Gluing) {
  play.stop()
  @under_way = none
  @game = Game(gluing)
  @is_setting_up = false
}

pub action play(move: Move) {
  skip if running

  if not @game.allows(move) { return }
  var next = @game
  next.play(move)
  await animate(time_for(@game.position, move), fraction => {
    @under_way = Motion { move, outcome: next.position, fraction }
  })

  @under_way = none
  @game = next
}
