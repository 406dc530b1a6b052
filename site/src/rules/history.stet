// A match is saved as its moves. They're played again to load it, so a saved match can't break a
// rule.
import json { Json }
import ./field { Gluing }
import ./game { Game, Move }
import ./opponent { Skill }

// `skill` is none in a match between two friends.
pub data History { gluing: Gluing, skill: Skill?, moves: List<Move> = [] }
pub History is Json

pub fn History.game(self) -> Game {
  var game = Game(@gluing)
  for move in @moves { game.play(move) }
  game
}
