// What the defenders have to close. The attackers may move a child before they kick, so a teammate
// who stands in the way doesn't stop a kick from being a threat.
//
// - A *line to the goal* has nothing in its way but teammates.
// - A *shot* is a line that would score after one allowed run by a teammate.
// - A *decoy* is a line that has both teammates in its way, so it isn't a shot.
import ./field { Direction, Square }
import ./pass { Pass, kick, longest_pass, obstacle }
import ./position { Position, Run }
import ./room { can_keep_clear, keeps_clear }
import ./teams { Child }

fn can_be_cleared(position: Position, square: Square) -> Bool {
  claim result == match obstacle(position, square) {
    none => true
    some(:received(_)) => square != position.ball()
    else => false
  }

  ending = obstacle(position, square) else return true
  ending is :received(child) and child != position.holder
}

spec fn is_line_to_goal(position: Position, direction: Direction, length: Int) -> Bool {
  obstacle(position, position.ahead(direction, length)) == :scored
    and every steps in 1..length { can_be_cleared(position, position.ahead(direction, steps)) }
}

pub fn line_toward(position: Position, direction: Direction) -> Pass? {
  claim (result is none)
    == every length in 1..=longest_pass { not is_line_to_goal(position, direction, length) }
  claim if result is some(line) {
    line.position == position
      and line.direction == direction
      and line.ending == :scored
      and is_line_to_goal(position, direction, line.length)
  }

  for length in 1..=longest_pass {
    square = position.ahead(direction, length)
    if obstacle(position, square) == :scored {
      return Pass { position, direction, length, ending: :scored }
    }

    if not can_be_cleared(position, square) { return none }
  }

  none
}

// The page defends by this list. It includes decoys, so it isn't for showing.
pub fn lines_to_goal(position: Position) -> List<Direction> {
  claim every direction: Direction {
    result.has(direction) == (line_toward(position, direction) is not none)
  }

  claim result.size
    == Direction.all.count(direction => line_toward(position, direction) is not none)

  Direction.all.filter(direction => line_toward(position, direction) is not none)
}

// The kicks that the child with the ball could score with, after one allowed run by a teammate.
pub spec fn shot_directions(position: Position) -> [Direction] {
  Direction.all.filter(direction => is_shot(position, direction))
}

pub spec fn is_shot(position: Position, direction: Direction) -> Bool {
  any run: Run { scores_after(position, run, direction) }
}

spec fn scores_after(position: Position, run: Run, direction: Direction) -> Bool {
  run.child.team == position.holder.team
    and position.allows(run)
    and kick(position.after(run), direction).ending == :scored
}

// The line of each shot, once each. These are what a person is shown.
pub fn shots(position: Position) -> List<Pass> {
  claim result.map(shot => shot.direction) == shot_directions(position)
  claim every shot in result {
    line_toward(position, shot.direction) == shot and is_shot(position, shot.direction)
  }

  var found = List<Pass>()
  for i, direction in Direction.all {
    invariant found.map(shot => shot.direction)
      == Direction.all[..i].filter(tried => is_shot(position, tried))

    line = line_toward(position, direction) else {
      proof no_shot_without_line(position, direction)
      continue
    }

    if can_be_taken(position, direction) { found.push(line) }
  }

  found
}

// Works out `is_shot` by trying each run. None can take both teammates out of a decoy's way.
pub fn can_be_taken(position: Position, direction: Direction) -> Bool {
  claim result == is_shot(position, direction)

  position.runs(position.attackers())
    .any(run => kick(position.after(run), direction).ending == :scored)
}

// Whichever attacker runs, a kick that then scores was among the lines to the goal, however many
// seams it crosses. It goes in just where that line ends.
pub proof fn no_shot_is_missed(position: Position, run: Run, direction: Direction) {
  require run.child.team == position.attackers() and position.allows(run)

  spec moved = position.after(run)
  spec pass = kick(moved, direction)
  claim if pass.ending == :scored { lines_to_goal(position).has(direction) }
  claim if pass.ending == :scored {
    line_toward(position, direction) == Pass { ..pass, position }
  }

  if pass.ending == :scored {
    prove every steps in 1..pass.length {
      can_be_cleared(position, position.ahead(direction, steps))
    } by {
      prove obstacle(moved, pass.square_at(steps)) is none
      only_a_teammate_moves(position, run, position.ahead(direction, steps))
    }

    only_a_teammate_moves(position, run, pass.last_square())
    prove is_line_to_goal(position, direction, pass.length)
  }
}

// A kick that scores with nobody running is a shot too, since a teammate could run out of its way.
// So what's proved of the shots after every run also covers staying put.
pub proof fn staying_adds_no_shot(position: Position, direction: Direction) {
  require kick(position, direction).ending == :scored
  claim is_shot(position, direction)

  spec teammate = match position.holder {
    :fern => Child.gus
    :gus | :jo => Child.fern
    :lina => Child.pip
    :pip | :ravi => Child.lina
  }

  can_keep_clear(position, teammate, direction)
  prove every run: Run {
    if run.child == teammate and keeps_clear(position, run, direction) {
      scores_after(position, run, direction)
    }
  } by {
    still_scores(position, run, direction)
  }
}

proof fn still_scores(position: Position, run: Run, direction: Direction) {
  require run.child.team == position.attackers() and keeps_clear(position, run, direction)
  require kick(position, direction).ending == :scored

  spec moved = position.after(run)
  claim kick(moved, direction).ending == :scored

  spec pass = kick(position, direction)
  prove moved.ball() == position.ball()
  prove every steps in 1..=pass.length {
    obstacle(moved, position.ahead(direction, steps))
      == obstacle(position, position.ahead(direction, steps))
  } by {
    prove obstacle(position, pass.square_at(steps)) is none | some(:scored)
    stays_clear(position, run, position.ahead(direction, steps))
  }
}

proof fn stays_clear(position: Position, run: Run, square: Square) {
  require run.child.team == position.attackers() and position.allows(run)
  require square != position.landing(run) and obstacle(position, square) is none | some(:scored)
  claim obstacle(position.after(run), square) == obstacle(position, square)
}

pub proof fn no_shot_without_line(position: Position, direction: Direction) {
  require line_toward(position, direction) is none

  claim every run: Run { not scores_after(position, run, direction) } by {
    if run.child.team == position.attackers() and position.allows(run) {
      no_shot_is_missed(position, run, direction)
    }
  }
}

proof fn only_a_teammate_moves(position: Position, run: Run, square: Square) {
  require run.child.team == position.attackers() and position.allows(run)

  spec later = obstacle(position.after(run), square)
  claim if later is none { can_be_cleared(position, square) }
  claim if later == :scored { obstacle(position, square) == :scored }
}
