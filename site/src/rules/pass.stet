// What happens to a ball that's kicked. A shot is just a pass that goes between the coats.
import ./field { Direction, Point, Square }
import ./goal
import ./position { Position }
import ./seams { touch }
import ./teams { Child }

pub const longest_pass = 12

pub type Length = Int where 1 <= it <= longest_pass
pub type Ending = received(Child) | intercepted(Child) | scored | hit_coat | ran_out

// `position` is where everyone stood when the ball was kicked.
pub data Pass { position: Position, direction: Direction, length: Length, ending: Ending }

// Whether a child would cut out a ball on this square.
fn intercepts(position: Position, child: Child, square: Square) -> Bool {
  own = position.square_of(child)
  child.team == position.defenders() and (own == square or position.gluing.are_beside(own, square))
}

// The rule that `intercepts` has to keep. It has its own way to tell the teams apart and to find
// what's beside a child, so that one slip can't change both.
spec fn guards(position: Position, child: Child, square: Square) -> Bool {
  own = position.square_of(child)
  child.team != position.holder.team and (own == square or touch(position.gluing, own, square))
}

// What would stop a ball on this square. A defender beats a teammate to it.
pub fn obstacle(position: Position, square: Square) -> Ending? {
  spec is_guarded = any child: Child { guards(position, child, square) }
  spec is_empty = every child: Child { position.square_of(child) != square }
  claim (result is some(:intercepted(_))) == is_guarded
  claim match result {
    some(:intercepted(child)) => guards(position, child, square)
    some(:received(child)) =>
      child.team == position.holder.team and position.square_of(child) == square
    some(:scored) => is_empty and goal.is_between_coats(square)
    some(:hit_coat) => is_empty and goal.is_coat(square)
    some(:ran_out) => false
    none => is_empty and not goal.is_between_coats(square) and not goal.is_coat(square)
  }

  if Child.all.first_where(child => intercepts(position, child, square)) is some(defender) {
    return :intercepted(defender)
  }

  if position.child_on(square) is some(teammate) { return :received(teammate) }
  if goal.is_between_coats(square) { return :scored }
  if goal.is_coat(square) { :hit_coat } else { none }
}

pub fn kick(position: Position, direction: Direction) -> Pass {
  claim never panics
  claim terminates
  claim result.position == position and result.direction == direction

  // The ball rolls until the first thing that stops it, or else as far as it can.
  claim every steps in 1..result.length { obstacle(position, result.square_at(steps)) is none }
  claim match obstacle(position, result.last_square()) {
    some(ending) => result.ending == ending
    none => result.ending == :ran_out and result.length == longest_pass
  }

  for length in 1..=longest_pass {
    square = position.ahead(direction, length)
    if obstacle(position, square) is some(ending) {
      return Pass { position, direction, length, ending }
    }
  }

  Pass { position, direction, length: longest_pass, ending: :ran_out }
}

// A ball never gets past a defender, or to a teammate or the goal from beside one.
pub proof fn never_slips_by(position: Position, direction: Direction, child: Child, steps: Length) {
  spec pass = kick(position, direction)
  spec (ball, own) = (pass.square_at(steps), position.square_of(child))

  require child.team != position.holder.team and steps <= pass.length
  require ball == own or position.gluing.are_beside(ball, own)

  claim steps == pass.length and pass.ending is :intercepted(_)

  field.beside_is_mutual(position.gluing, ball, own)
}

// A ball is only ever lost to one of the other team, on their own square or one that touches it.
pub proof fn is_only_cut_out_in_reach(position: Position, direction: Direction) {
  spec pass = kick(position, direction)
  claim if pass.ending is :intercepted(child) { guards(position, child, pass.last_square()) }
}

// The eight passes that the child with the ball could make.
pub fn choices(position: Position) -> List<Pass> {
  claim result.size == 8
  claim every direction: Direction { result.has(kick(position, direction)) }
  claim every pass in result { pass == kick(position, pass.direction) }

  Direction.all.map(direction => kick(position, direction))
}

pub fn scoring_kicks(position: Position) -> List<Pass> {
  claim every pass in result {
    pass == kick(position, pass.direction) and pass.ending == :scored
  }

  claim every direction: Direction {
    kick(position, direction).ending != :scored or result.has(kick(position, direction))
  }

  choices(position).filter(pass => pass.ending == :scored)
}

// The shortest pass that would reach a child.
pub fn pass_to(position: Position, child: Child) -> Pass? {
  claim if result is some(pass) {
    pass == kick(position, pass.direction) and pass.ending == :received(child)
  }

  claim every other in choices(position) {
    other.ending != :received(child) or (result is some(pass) and pass.length <= other.length)
  }

  choices(position).filter(pass => pass.ending == :received(child)).min_by(pass => pass.length)
}

pub fn Pass.square_at(self, steps: Int) -> Square { @position.ahead(@direction, steps) }

pub fn Pass.last_square(self) -> Square { @square_at(@length) }

pub fn Pass.rolls_over(self, square: Square) -> Bool {
  any steps in 1..=@length { @square_at(steps) == square }
}

pub fn Pass.point_at(self, steps: Int) -> Point {
  @position.ball().point().toward(@direction, steps)
}

// A ball that leaves by a corner crosses two seams at once.
pub fn Pass.seams(self) -> Int {
  tile = @point_at(@length).tile()
  tile.column.abs() + tile.row.abs()
}

pub fn Pass.is_on_target(self) -> Bool { @ending is :received(_) | :scored }

// Whether each pass is kicked from the square where the one before it stopped.
pub spec fn are_linked(passes: [Pass]) -> Bool {
  every i in 1..passes.size { is_picked_up(passes[i - 1], passes[i].position) }
}

pub spec fn is_picked_up(pass: Pass, next: Position) -> Bool {
  next.gluing == pass.position.gluing and next.ball() == pass.last_square()
}
