// How the page chooses its moves. Skill only changes how it attacks, and never how it defends.
import json { Json }
import random { Rng }
import ./defense { place_defender }
import ./game { Game, Move }
import ./pass { Pass, choices }
import ./position { Position, Run }
import ./threats { shots }

// An easy opponent looks for any shot, a fair one for the most shots, and a hard one for shots that
// no defender can close in time.
pub table Skill | label: Str {
  easy          | "Easy"
  fair          | "Fair"
  hard          | "Hard"
}

pub Skill is Json

const worth_of_goal = 1000
const worth_of_unstoppable = 100

// The seed chooses among attacking moves that are equally good.
pub fn choose_move(game: Game, skill: Skill, seed: Int) -> Move {
  var rng = random.new(seed)
  match game.phase {
    :running => :run(best_run(game.position, skill, edit rng))
    :kicking(_) => :kick(best_pass(game.position, skill, edit rng).direction)
    :defending => :run(place_defender(game.position) else return :stand_firm)
    :attack_over => :play_on
  }
}

fn best_run(position: Position, skill: Skill, edit rng: Rng) -> Run {
  var runs = position.runs(position.attackers())
  rng.shuffle(edit runs)
  best = runs.max_by(run => worth(best_pass(position.after(run), skill, edit rng), skill))
  best else panic("five children can't fill every square that the sixth could run to")
}

fn best_pass(position: Position, skill: Skill, edit rng: Rng) -> Pass {
  var passes = choices(position)
  rng.shuffle(edit passes)
  passes.max_by(pass => worth(pass, skill)) else panic("there are always eight passes")
}

fn worth(pass: Pass, skill: Skill) -> Int {
  match pass.ending {
    :scored => worth_of_goal
    :received(teammate) => 1 + promise(pass.position.held_by(teammate), skill)
    :intercepted(_) | :hit_coat | :ran_out => 0
  }
}

fn promise(position: Position, skill: Skill) -> Int {
  open = shots(position).size
  match skill {
    :easy => min(open, 1)
    :fair => open
    :hard => if open > 0 and is_unstoppable(position) { worth_of_unstoppable } else { open }
  }
}

fn is_unstoppable(position: Position) -> Bool {
  position.runs(position.defenders()).all(run => not shots(position.after(run)).is_empty())
}
