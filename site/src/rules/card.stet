// How each attack of a cup ended, and who has won.
import ./cup { rounds_per_cup }
import ./game { kicks_per_attack }
import ./teams { Team }

// No cup's line-up has a shot, so the first kick can't score.
const fewest_kicks = 2

pub type Kicks = Int where fewest_kicks <= it <= kicks_per_attack
pub type Mark = goal(Kicks) | failed
pub type Result = won(Team) | drawn

// A row has a mark for each attack that its team has finished.
pub type Card { reds: List<Mark> = [], blues: List<Mark> = [] }
  claim @reds.size <= rounds_per_cup and @blues.size <= rounds_per_cup

pub fn Card.new() -> Card { Card {} }

pub fn Card.row(self, team: Team) -> [Mark] {
  if team == :red { @reds } else { @blues }
}

pub fn Card.add(edit self, team: Team, mark: Mark) {
  require @row(team).size < rounds_per_cup
  claim @row(team) == old @row(team) + [mark] and @row(team.other()) == old @row(team.other())

  if team == :red { @reds.push(mark) } else { @blues.push(mark) }
}

pub fn Card.goals(self, team: Team) -> Int { @row(team).count(mark => mark != :failed) }

pub fn Card.kicks(self, team: Team) -> Int {
  @row(team).sum(mark => if mark is :goal(kicks) { Int(kicks) } else { 0 })
}

fn Card.attacks_left(self, team: Team) -> Int { rounds_per_cup - @row(team).size }

fn Card.is_full(self) -> Bool { @attacks_left(:red) == 0 and @attacks_left(:blue) == 0 }

// Returns none until the result is certain.
pub fn Card.result(self) -> Result? {
  claim if @is_full() { result == final_result(self) }

  if Team.all.first_where(team => @is_out_of_reach(team)) is some(team) { return :won(team) }
  if @is_full() { :drawn } else { none }
}

// Whether a team would win if it never scored again, and the other always did so at once.
fn Card.is_out_of_reach(self, team: Team) -> Bool {
  chasers = team.other()
  left = @attacks_left(chasers)
  (best_goals, best_kicks) = (@goals(chasers) + left, @kicks(chasers) + left * fewest_kicks)
  @goals(team) > best_goals or (@goals(team) == best_goals and @kicks(team) < best_kicks)
}

// The result of a cup that's played to its end.
spec fn final_result(card: Card) -> Result {
  lead = card.reds.count(mark => mark is :goal(_)) - card.blues.count(mark => mark is :goal(_))
  extra_kicks = card.reds.sum(kicks_in) - card.blues.sum(kicks_in)
  if lead != 0 {
    return :won(if lead > 0 { :red } else { :blue })
  }

  if extra_kicks != 0 {
    :won(if extra_kicks < 0 { :red } else { :blue })
  } else {
    :drawn
  }
}

spec fn kicks_in(mark: Mark) -> Int {
  match mark {
    :goal(kicks) => kicks
    :failed => 0
  }
}

// Whether playing out the remaining attacks could turn one card into another.
spec fn could_end_as(card: Card, full: Card) -> Bool {
  full.reds.size == rounds_per_cup
    and full.blues.size == rounds_per_cup
    and full.reds[..card.reds.size] == card.reds
    and full.blues[..card.blues.size] == card.blues
}

// Nobody is put out while they could still draw or win.
pub proof fn is_never_called_too_soon(card: Card, full: Card) {
  require could_end_as(card, full)
  claim if card.result() is some(called) { called == final_result(full) }
}

// Nor does a cup go on when its remaining attacks can't matter.
pub proof fn is_never_called_too_late(card: Card, certain: Result) {
  require card.result() is none
  claim any full: Card { could_end_as(card, full) and final_result(full) != certain }
}
