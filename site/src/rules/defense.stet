// How the page places its defenders.
import ./field { Direction, Square }
import ./goal
import ./pass { kick, longest_pass, obstacle }
import ./position { Position, Run }
import ./threats { can_be_taken, is_shot, lines_to_goal }

// No defender can get between the goal and a child who stands right in front of the box.
const cost_of_point_blank = 15

// Returns none to leave everyone where they are. Each placement is judged by playing out every kick
// to its end, so a wrapped shot counts for exactly as much as a direct one.
pub fn place_defender(position: Position) -> Run? {
  spec lines_left = lines_to_goal(placed(position, result)).size
  claim if result is some(run) { is_defender_run(position, run) }

  // If the attackers can then score, they could after standing firm or any other run.
  spec is_beaten = has_shot(placed(position, result))
  claim if is_beaten { has_shot(position) }
  claim every run: Run {
    if is_beaten and is_defender_run(position, run) { has_shot(position.after(run)) }
  }

  // No choice that's as safe would leave fewer lines to the goal, decoys included.
  claim if is_beaten or not has_shot(position) { lines_left <= lines_to_goal(position).size }
  claim every run: Run {
    if is_defender_run(position, run) and (is_beaten or not has_shot(position.after(run))) {
      lines_left <= lines_to_goal(position.after(run)).size
    }
  }

  var best: Run? = none, least = danger(position)
  runs = position.runs(position.defenders())
  for i, run in runs {
    invariant least.0 == has_shot(placed(position, best))
    invariant least.1 == lines_to_goal(placed(position, best)).size
    invariant every tried in runs[..i] {
      if least.0 { has_shot(position.after(tried)) }
    }

    invariant every tried in runs[..i] {
      if least.0 or not has_shot(position.after(tried)) {
        least.1 <= lines_to_goal(position.after(tried)).size
      }
    }

    risk = danger(position.after(run))
    if risk < least {
      best = run
      least = risk
    }
  }

  best
}

// If a run or standing firm would stop every goal, the next turn doesn't score, whoever runs in it.
// That holds even if the save leaves a decoy.
pub proof fn is_not_decoyed(position: Position, save: Run?, run: Run, direction: Direction) {
  require if save is some(saving_run) { is_defender_run(position, saving_run) }
  require is_safe(placed(position, save))

  spec defended = placed(position, place_defender(position))

  require run.child.team == defended.attackers() and defended.allows(run)

  claim kick(defended.after(run), direction).ending != :scored
}

// Nor can the attackers get past such a save by staying put.
pub proof fn is_not_beaten_by_staying(position: Position, save: Run?, direction: Direction) {
  require if save is some(saving_run) { is_defender_run(position, saving_run) }
  require is_safe(placed(position, save))

  spec defended = placed(position, place_defender(position))
  claim kick(defended, direction).ending != :scored

  is_safe_from_staying(defended)
}

pub spec fn is_defender_run(position: Position, run: Run) -> Bool {
  run.child.team == position.defenders() and position.allows(run)
}

// Whoever runs in the attackers' next turn, no kick then scores. Nor does one if nobody runs, as
// `is_safe_from_staying` shows.
pub spec fn is_safe(position: Position) -> Bool {
  every run: Run {
    every direction: Direction {
      if run.child.team == position.holder.team and position.allows(run) {
        kick(position.after(run), direction).ending != :scored
      }
    }
  }
}

pub proof fn is_safe_from_staying(position: Position) {
  require is_safe(position)

  claim every direction: Direction { kick(position, direction).ending != :scored } by {
    if kick(position, direction).ending == :scored {
      threats.staying_adds_no_shot(position, direction)
    }
  }
}

spec fn placed(position: Position, choice: Run?) -> Position {
  if choice is some(run) and position.allows(run) { position.after(run) } else { position }
}

// Stopping a goal matters most, and then how many lines are left. The rest only breaks ties.
fn danger(position: Position) -> (Bool, Int, Int) {
  (has_shot(position), lines_to_goal(position).size, exposure(position))
}

// Whether the child with the ball has a shot. A decoy doesn't count.
pub fn has_shot(position: Position) -> Bool {
  claim result == not is_safe(position)

  lines = lines_to_goal(position)
  prove every direction: Direction { lines.has(direction) or not is_shot(position, direction) } by {
    if not lines.has(direction) { threats.no_shot_without_line(position, direction) }
  }

  lines.any(direction => can_be_taken(position, direction))
}

// How much of the field has a clear line to the goal, which is what the next pass could use.
fn exposure(position: Position) -> Int {
  var total = 0
  for y in goal.top_coat + 1..goal.bottom_coat {
    for direction in Direction.all {
      length = clear_length(position, Square { x: goal.column, y }, direction)
      total += length
      if direction.dy == 0 and length >= 2 { total += cost_of_point_blank }
    }
  }

  total
}

fn clear_length(position: Position, from: Square, direction: Direction) -> Int {
  for steps in 1..=longest_pass {
    found = obstacle(position, position.gluing.along(from, direction, steps))
    if found is some(ending) and ending is not :received(_) { return steps - 1 }
  }

  longest_pass
}
