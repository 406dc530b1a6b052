// A match is saved as its moves. They're played again to load it, so a saved match can't break a
// rule.
import json { Json }
import ./cup { CupNumber }
import ./field { Gluing }
import ./game { Game, Move }
import ./opponent { Skill }

// `skill` is none in a match between two friends, and `cup` is none in a First to 3.
pub data History { gluing: Gluing, skill: Skill?, cup: CupNumber? = none, moves: List<Move> = [] }
pub History is Json

pub fn History.game(self) -> Game {
  var game = Game(@gluing, cup: @cup)
  for move in @moves { game.play(move) }
  game
}

// Before its first move, a First to 3 is no different from a new one. A cup has its number to keep.
pub fn History.has_begun(self) -> Bool { @cup is not none or not @moves.is_empty() }
