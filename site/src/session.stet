// The match that's being played.
import ./rules/field { Gluing }
import ./rules/game { Game, Move }

pub var game = Game(:twisted_ends)
pub var is_setting_up = true

pub live awaits_person = not @is_setting_up and @game.team_to_move() is not none

pub fn set_up() { @is_setting_up = true }

pub fn kick_off(gluing: Gluing) {
  @game = Game(gluing)
  @is_setting_up = false
}

pub fn play(move: Move) { @game.play(move) }
