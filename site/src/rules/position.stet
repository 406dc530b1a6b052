// Where everyone stands, and where they may run.
import json { Json }
import ./field { Direction, Gluing, Point, Square }
import ./goal
import ./teams { Child, Team }

// A run is this many steps at most, along the rows and columns.
pub const longest_run = 4

pub type Offset = Int where -longest_run <= it <= longest_run
pub data Run { child: Child, dx: Offset, dy: Offset }
pub Run is Json

pub fn Run.steps(self) -> Int { @dx.abs() + @dy.abs() }

pub type Position { pub readonly gluing: Gluing, pub readonly holder: Child, squares: [Square; 6] }
  // Every child has one square, which is theirs alone and is outside the box.
  claim are_well_placed(@squares)

fn are_well_placed(squares: [Square; 6]) -> Bool {
  every i in 0..6 {
    not goal.is_in_box(squares[i]) and every j in 0..i { squares[i] != squares[j] }
  }
}

// The squares are in the order of `Child.all`.
pub fn Position.arranged(gluing: Gluing, holder: Child, squares: [Square; 6]) -> Position? {
  if are_well_placed(squares) { Position { gluing, holder, squares } } else { none }
}

pub fn Position.square_of(self, child: Child) -> Square { @squares[Int(child)] }
pub fn Position.ball(self) -> Square { @square_of(@holder) }
pub fn Position.attackers(self) -> Team { @holder.team }
pub fn Position.defenders(self) -> Team { @holder.team.other() }

// The square that the ball would be on, some steps after it's kicked.
pub fn Position.ahead(self, direction: Direction, steps: Int) -> Square {
  @gluing.along(@ball(), direction, steps)
}

pub fn Position.child_on(self, square: Square) -> Child? {
  claim every child: Child { (result == child) == (@square_of(child) == square) }

  Child.all.first_where(child => @square_of(child) == square)
}

// Where a run ends on the plane. That's in a copy of the field if the run crosses a seam.
pub fn Position.end_of(self, run: Run) -> Point {
  from = @square_of(run.child)
  Point { x: from.x + run.dx, y: from.y + run.dy }
}

pub fn Position.landing(self, run: Run) -> Square {
  spec from = @square_of(run.child)
  claim result == @gluing.fold(Point { x: from.x + run.dx, y: from.y + run.dy })

  @gluing.fold(@end_of(run))
}

// Whoever has the ball has to stand still.
pub fn Position.allows(self, run: Run) -> Bool {
  spec to = @landing(run)
  spec is_free = not goal.is_in_box(to) and every child: Child { @square_of(child) != to }
  claim result == (run.child != @holder and run.dx.abs() + run.dy.abs() <= longest_run and is_free)

  if run.child == @holder or run.steps() > longest_run { return false }
  landing = @landing(run)
  not goal.is_in_box(landing) and @child_on(landing) is none
}

pub fn Position.after(self, run: Run) -> Position {
  require @allows(run)
  claim result.gluing == @gluing and result.holder == @holder
  claim every child: Child {
    result.square_of(child) == if child == run.child { @landing(run) } else { @square_of(child) }
  }

  var squares = @squares
  squares[Int(run.child)] = @landing(run)
  Position { ..self, squares }
}

pub fn Position.held_by(self, holder: Child) -> Position {
  claim result.gluing == @gluing and result.holder == holder
  claim every child: Child { result.square_of(child) == @square_of(child) }

  Position { ..self, holder }
}

// Every run that a team may make, whether or not it crosses a seam.
pub fn Position.runs(self, team: Team) -> List<Run> {
  claim every run: Run { result.has(run) == (run.child.team == team and @allows(run)) }

  all_runs().filter(run => run.child.team == team and @allows(run))
}

fn all_runs() -> List<Run> {
  claim every run: Run { result.has(run) }

  var runs = List<Run>()
  for child in Child.all {
    for dx in -longest_run..=longest_run {
      for dy in -longest_run..=longest_run { runs.push(Run { child, dx, dy }) }
    }
  }

  runs
}
