// Whether an attack starts as a contest, in which either team's good play can pay off.
import ./defense { has_shot, is_defender_run, is_safe }
import ./field { Direction }
import ./pass { choices, kick }
import ./position { Position, Run }
import ./threats { is_shot, line_toward }

// There's no shot yet, some first turn makes one, and no first turn makes a goal certain.
pub spec fn is_fair(start: Position) -> Bool {
  is_safe(start)
    and (any run: Run {
      any direction: Direction {
        after_turn(start, run, direction) is some(next) and not is_safe(next)
      }
    })
    and every run: Run {
      every direction: Direction {
        if after_turn(start, run, direction) is some(next) { has_a_save(next) }
      }
    }
}

// Whatever the next kick, the defenders can still keep the one after it from scoring.
pub spec fn leaves_a_save(position: Position) -> Bool {
  every direction: Direction {
    if after_kick(position, direction) is some(next) { has_a_save(next) }
  }
}

// How things stand after a run and a kick, if the attackers still have the ball.
spec fn after_turn(start: Position, run: Run, direction: Direction) -> Position? {
  if run.child.team != start.holder.team or not start.allows(run) { return none }
  after_kick(start.after(run), direction)
}

spec fn after_kick(position: Position, direction: Direction) -> Position? {
  :received(receiver) = kick(position, direction).ending else return none
  position.held_by(receiver)
}

pub spec fn has_a_save(position: Position) -> Bool {
  is_safe(position) or any run: Run {
    is_defender_run(position, run) and is_safe(position.after(run))
  }
}

pub fn is_a_contest(start: Position) -> Bool {
  claim result == is_fair(start)

  if has_shot(start) { return false }
  received = first_passes(start)
  received.any(next => has_shot(next)) and all_have_saves(received)
}

// A line-up is only drawn to be fair after a run. With none, a teammate may be left standing on the
// one square where a defender could make the save.
pub fn is_fair_without_a_run(start: Position) -> Bool {
  claim result == leaves_a_save(start)

  all_have_saves(passes_from(start))
}

// Every way that things can stand once a first pass has been received.
fn first_passes(start: Position) -> List<Position> {
  claim every next in result {
    any run: Run {
      any direction: Direction { after_turn(start, run, direction) == next }
    }
  }

  claim every run: Run {
    every direction: Direction {
      if after_turn(start, run, direction) is some(next) { result.has(next) }
    }
  }

  var found = List<Position>()
  runs = start.runs(start.attackers())
  for i, run in runs {
    invariant every tried in runs[..i] {
      every direction: Direction {
        if after_turn(start, tried, direction) is some(next) { found.has(next) }
      }
    }

    found.append(passes_from(start.after(run)))
  }

  found
}

fn passes_from(position: Position) -> List<Position> {
  claim every next in result {
    any direction: Direction { after_kick(position, direction) == next }
  }

  claim every direction: Direction {
    if after_kick(position, direction) is some(next) { result.has(next) }
  }

  choices(position).filter_map(pass => {
    :received(receiver) = pass.ending else return none
    pass.position.held_by(receiver)
  })
}

fn all_have_saves(positions: [Position]) -> Bool {
  claim result == every position in positions { has_a_save(position) }

  // The positions are much alike, so a run that saved one of them is tried first on the next.
  var saves = List<Run>()
  for position in positions {
    if saves.any(run => cuts_every_line(position, run)) or not has_shot(position) { continue }
    runs = position.runs(position.defenders())
    if runs.first_where(run => cuts_every_line(position, run)) is some(save) {
      saves.insert(0, save)
    } else if runs.all(run => has_shot(position.after(run))) {
      return false
    }
  }

  true
}

// This is quicker to tell than whether a run is a save, but misses one that leaves a decoy.
fn cuts_every_line(position: Position, run: Run) -> Bool {
  claim if result {
    is_defender_run(position, run) and is_safe(position.after(run))
  }

  if run.child.team != position.defenders() or not position.allows(run) { return false }
  after = position.after(run)
  if Direction.all.any(direction => line_toward(after, direction) is not none) { return false }
  prove every direction: Direction { not is_shot(after, direction) } by {
    threats.no_shot_without_line(after, direction)
  }

  true
}
