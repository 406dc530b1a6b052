// Whether an attack starts as a contest, in which either team's good play can pay off.
import ./defense { can_score, is_defender_run, is_safe }
import ./field { Direction }
import ./pass { choices, kick }
import ./position { Position, Run }
import ./threats { shot_toward, shots }

// There's no shot yet, some first turn makes one, and no first turn makes a goal certain.
pub spec fn is_fair(start: Position) -> Bool {
  is_safe(start)
    and (any run: Run {
      any direction: Direction {
        after_turn(start, run, direction) is some(next) and not is_safe(next)
      }
    })
    and every run: Run {
      every direction: Direction {
        if after_turn(start, run, direction) is some(next) { has_a_save(next) }
      }
    }
}

// How things stand after a run and a kick, if the attackers still have the ball.
spec fn after_turn(start: Position, run: Run, direction: Direction) -> Position? {
  if run.child.team != start.holder.team or not start.allows(run) { return none }
  :received(receiver) = kick(start.after(run), direction).ending else return none
  start.after(run).held_by(receiver)
}

spec fn has_a_save(position: Position) -> Bool {
  is_safe(position) or any run: Run {
    is_defender_run(position, run) and is_safe(position.after(run))
  }
}

pub fn is_a_contest(start: Position) -> Bool {
  claim result == is_fair(start)

  if can_score(start) { return false }
  chances = first_passes(start).filter(next => can_score(next))
  not chances.is_empty() and chances.all(chance => can_be_closed(chance))
}

// Every way that things can stand once a first pass has been received.
fn first_passes(start: Position) -> List<Position> {
  claim every next in result {
    any run: Run {
      any direction: Direction { after_turn(start, run, direction) == next }
    }
  }

  claim every run: Run {
    every direction: Direction {
      if after_turn(start, run, direction) is some(next) { result.has(next) }
    }
  }

  var found = List<Position>()
  for run in start.runs(start.attackers()) {
    for pass in choices(start.after(run)) {
      if pass.ending is :received(receiver) { found.push(pass.position.held_by(receiver)) }
    }
  }

  found
}

// Whether some defender's run keeps the next kick from scoring.
fn can_be_closed(position: Position) -> Bool {
  claim result == any run: Run {
    is_defender_run(position, run) and is_safe(position.after(run))
  }

  runs = position.runs(position.defenders())
  lines = shots(position)

  // A save nearly always cuts every line to the goal, which is far quicker to tell than whether
  // it's safe. So the runs that do are tried first.
  runs.any(run => cuts_all(position.after(run), lines) and not can_score(position.after(run)))
    or runs.any(run => not can_score(position.after(run)))
}

fn cuts_all(position: Position, lines: [Direction]) -> Bool {
  lines.all(direction => shot_toward(position, direction) is none)
}
