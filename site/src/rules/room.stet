// A teammate always has somewhere to run that's out of a kick's way, since they can reach more
// squares than the children and the kick can fill. This file only has proofs.
import ./field { Direction, Gluing, Point, Square, height, width }
import ./goal
import ./pass { longest_pass }
import ./position { Offset, Position, Run, longest_run }
import ./teams { Child }

data Step { dx: Offset, dy: Offset }

// These span the field's height just once, so that no two meet round the sides.
const nearby = steps_within(height / 2)

fn steps_within(rows: Offset) -> List<Step> {
  var found = List<Step>()
  for dx in -longest_run..=longest_run {
    for dy in -rows..=rows {
      if dx.abs() + dy.abs() <= longest_run { found.push(Step { dx, dy }) }
    }
  }

  found
}

spec fn end_of(gluing: Gluing, from: Square, step: Step) -> Square {
  gluing.fold(Point { x: from.x + step.dx, y: from.y + step.dy })
}

// Steps over the ends are left out, since on a cross-cap they can meet those over the sides.
spec fn is_counted(gluing: Gluing, from: Square, step: Step) -> Bool {
  0 <= from.x + step.dx < width and not goal.is_in_box(end_of(gluing, from, step))
}

spec fn counted(gluing: Gluing, from: Square) -> [Step] {
  nearby.filter(step => is_counted(gluing, from, step))
}

proof fn has_room(gluing: Gluing, from: Square) {
  claim counted(gluing, from).size > Child.all.size + longest_pass

  prove nearby.count(step => is_counted(gluing, from, step)) > Child.all.size + longest_pass
}

proof fn never_meet(gluing: Gluing, from: Square, a: Step, b: Step) {
  require is_counted(gluing, from, a) and is_counted(gluing, from, b)
  require a.dy.abs() <= height / 2 and b.dy.abs() <= height / 2
  claim a == b or end_of(gluing, from, a) != end_of(gluing, from, b)
}

proof fn stays_distinct(gluing: Gluing, from: Square, steps: [Step]) {
  require steps.all_distinct(step => step)
  claim steps.filter(step => is_counted(gluing, from, step)).all_distinct(step => step)

  if steps.size > 0 { stays_distinct(gluing, from, steps[..steps.size - 1]) }
}

proof fn ends_differ(gluing: Gluing, from: Square) {
  spec steps = counted(gluing, from)
  claim steps.all_distinct(step => end_of(gluing, from, step))

  stays_distinct(gluing, from, nearby)
  prove every step in nearby { step.dy.abs() <= height / 2 }
  prove every a in steps {
    every b in steps { a == b or end_of(gluing, from, a) != end_of(gluing, from, b) }
  } by {
    never_meet(gluing, from, a, b)
  }
}

pub spec fn keeps_clear(position: Position, run: Run, direction: Direction) -> Bool {
  position.allows(run) and every steps in 1..=longest_pass {
    position.ahead(direction, steps) != position.landing(run)
  }
}

pub proof fn can_keep_clear(position: Position, child: Child, direction: Direction) {
  require child != position.holder
  claim any run: Run { run.child == child and keeps_clear(position, run, direction) }

  spec (gluing, from) = (position.gluing, position.square_of(child))
  spec line = range_list(1, longest_pass + 1).map(steps => position.ahead(direction, steps))
  spec taken = Child.all.map(other => position.square_of(other)) + line

  // If every counted step ended on a taken square, there would be more steps than squares.
  has_room(gluing, from)
  ends_differ(gluing, from)
  if counted(gluing, from).first_where(step => not taken.has(end_of(gluing, from, step)))
      is some(step) {
    spec run = Run { child, dx: step.dx, dy: step.dy }
    prove every near in nearby { near.dx.abs() + near.dy.abs() <= longest_run }
    prove every other: Child { taken.has(position.square_of(other)) }
    prove every steps in 1..=longest_pass { line[steps - 1] == position.ahead(direction, steps) }
    prove position.allows(run)
  } else {
    pigeonhole(counted(gluing, from), step => end_of(gluing, from, step), taken)
  }
}
