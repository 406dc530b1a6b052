// How the page chooses its moves. Skill only changes how it attacks, and never how it defends.
import json { Json }
import random { Rng }
import ./defense { has_shot, is_defender_run, is_safe, place_defender }
import ./game { Game, Move }
import ./pass { Pass, choices, kick, scoring_kicks }
import ./position { Position, Run }
import ./threats { can_be_taken, lines_to_goal }

// An easy opponent looks for any shot, a fair one for the most shots, and a hard one for shots that
// no defender can close in time.
pub table Skill | label: Str {
  easy          | "Easy"
  fair          | "Fair"
  hard          | "Hard"
}

pub Skill is Json

const worth_of_goal = 1000
const worth_of_unstoppable = 100

// The seed chooses among attacking moves that are equally good.
pub fn choose_move(game: Game, skill: Skill, seed: Int) -> Move {
  claim game.allows(result) or game.is_over()
  claim result != :take_back and result != :stay_put

  // Whatever its skill, it defends by the placement that defense.stet makes its claims about.
  claim if game.phase == :defending {
    match place_defender(game.position) {
      some(run) => result == :run(run)
      none => result == :stand_firm
    }
  }

  // If any run would leave it a kick that scores, it makes such a run.
  claim every other: Run {
    if game.phase == :running
        and game.allows(:run(other))
        and not scoring_kicks(game.position.after(other)).is_empty() {
      result is :run(run) and not scoring_kicks(game.position.after(run)).is_empty()
    }
  }

  // If it can score with this kick, it does.
  claim if game.phase is :kicking(_) and not scoring_kicks(game.position).is_empty() {
    result is :kick(direction) and kick(game.position, direction).ending == :scored
  }

  var rng = random.new(seed)
  match game.phase {
    :running => :run(best_run(game.position, skill, edit rng))
    :kicking(_) => :kick(best_pass(game.position, skill, edit rng).direction)
    :defending => :run(place_defender(game.position) else return :stand_firm)
    :attack_over => :play_on
  }
}

fn best_run(position: Position, skill: Skill, edit rng: Rng) -> Run {
  claim result.child.team == position.attackers() and position.allows(result)
  claim every run in position.runs(position.attackers()) {
    if sets_up_goal(position, run) { sets_up_goal(position, result) }
  }

  var runs = position.runs(position.attackers())
  rng.shuffle(edit runs)

  // Weighing the passes is slowest when there's a shot already, and then it isn't needed.
  if runs.first_where(run => sets_up_goal(position, run)) is some(run) { return run }
  best = runs.max_by(run => worth(best_pass(position.after(run), skill, edit rng), skill))
  best else panic("five children can't fill every square that the sixth could run to")
}

fn sets_up_goal(position: Position, run: Run) -> Bool {
  not scoring_kicks(position.after(run)).is_empty()
}

fn best_pass(position: Position, skill: Skill, edit rng: Rng) -> Pass {
  claim result == kick(position, result.direction)
  claim result.ending == :scored or scoring_kicks(position).is_empty()

  var passes = choices(position)
  rng.shuffle(edit passes)
  best = passes.max_by(pass => worth(pass, skill)) else panic("there are always eight passes")

  // A goal is worth more than any pass, so it's chosen if it's there at all.
  prove every pass in passes { pass.ending != :scored or best.ending == :scored }
  prove if scoring_kicks(position).first() is some(shot) { passes.has(shot) }
  best
}

fn worth(pass: Pass, skill: Skill) -> Int {
  claim if pass.ending == :scored { result == worth_of_goal } else { result < worth_of_goal }

  match pass.ending {
    :scored => worth_of_goal
    :received(teammate) => 1 + promise(pass.position.held_by(teammate), skill)
    :intercepted(_) | :hit_coat | :ran_out => 0
  }
}

fn promise(position: Position, skill: Skill) -> Int {
  shots = lines_to_goal(position).count(direction => can_be_taken(position, direction))
  match skill {
    :easy => min(shots, 1)
    :fair => shots
    :hard => if is_unstoppable(position) { worth_of_unstoppable } else { shots }
  }
}

fn is_unstoppable(position: Position) -> Bool {
  // Whatever the defenders do, some run and kick then scores.
  claim if result { not is_safe(position) }
  claim every run: Run {
    if result and is_defender_run(position, run) { not is_safe(position.after(run)) }
  }

  has_shot(position)
    and position.runs(position.defenders()).all(run => has_shot(position.after(run)))
}
