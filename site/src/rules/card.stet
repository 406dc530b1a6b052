// How each attack of a cup ended, and who has won.
import ./cup { rounds_per_cup }
import ./game { kicks_per_attack }
import ./teams { Team }

// No cup's line-up has a shot, so the first kick can't score.
const fewest_kicks = 2

pub type Kicks = Int where fewest_kicks <= it <= kicks_per_attack
pub type Mark = goal(Kicks) | failed
pub type Result = won(Team) | drawn

// A row has a mark for each attack that its team has finished.
pub type Card { reds: List<Mark> = [], blues: List<Mark> = [] }
  claim @reds.size <= rounds_per_cup and @blues.size <= rounds_per_cup

pub fn Card.new() -> Card { Card {} }

pub fn Card.row(self, team: Team) -> [Mark] {
  if team == :red { @reds } else { @blues }
}

pub fn Card.add(edit self, team: Team, mark: Mark) {
  require @row(team).size < rounds_per_cup
  claim @row(team) == old @row(team) + [mark] and @row(team.other()) == old @row(team.other())

  if team == :red { @reds.push(mark) } else { @blues.push(mark) }
}

pub fn Card.goals(self, team: Team) -> Int {
  claim result == @row(team).count(is_goal)

  @row(team).count(mark => mark != :failed)
}

pub fn Card.kicks(self, team: Team) -> Int {
  claim result == @row(team).sum(kicks_in)

  @row(team).sum(mark => if mark is :goal(kicks) { Int(kicks) } else { 0 })
}

fn Card.attacks_left(self, team: Team) -> Int { rounds_per_cup - @row(team).size }

fn Card.is_full(self) -> Bool { @attacks_left(:red) == 0 and @attacks_left(:blue) == 0 }

// Returns none until the result is certain.
pub fn Card.result(self) -> Result? {
  claim if @is_full() { result == final_result(self) }

  if Team.all.first_where(team => @is_out_of_reach(team)) is some(team) { return :won(team) }
  if @is_full() { :drawn } else { none }
}

// Whether a team would win if it never scored again, and the other always did so at once.
fn Card.is_out_of_reach(self, team: Team) -> Bool {
  chasers = team.other()
  left = @attacks_left(chasers)
  (best_goals, best_kicks) = (@goals(chasers) + left, @kicks(chasers) + left * fewest_kicks)
  @goals(team) > best_goals or (@goals(team) == best_goals and @kicks(team) < best_kicks)
}

// The result of a cup that's played to its end.
spec fn final_result(card: Card) -> Result {
  lead = card.reds.count(is_goal) - card.blues.count(is_goal)
  extra_kicks = card.reds.sum(kicks_in) - card.blues.sum(kicks_in)
  if lead != 0 {
    return :won(if lead > 0 { :red } else { :blue })
  }

  if extra_kicks != 0 {
    :won(if extra_kicks < 0 { :red } else { :blue })
  } else {
    :drawn
  }
}

spec fn is_goal(mark: Mark) -> Bool { mark is :goal(_) }

spec fn kicks_in(mark: Mark) -> Int {
  match mark {
    :goal(kicks) => kicks
    :failed => 0
  }
}

// Whether playing out the remaining attacks could turn one card into another.
spec fn could_end_as(card: Card, full: Card) -> Bool {
  full.reds.size == rounds_per_cup
    and full.blues.size == rounds_per_cup
    and full.reds[..card.reds.size] == card.reds
    and full.blues[..card.blues.size] == card.blues
}

// Nobody is put out while they could still draw or win.
pub proof fn is_never_called_too_soon(card: Card, full: Card) {
  require could_end_as(card, full)
  claim if card.result() is some(called) { called == final_result(full) }

  adds_little(card.reds, full.reds)
  adds_little(card.blues, full.blues)
}

// Nor does a cup go on when its remaining attacks can't matter.
pub proof fn is_never_called_too_late(card: Card, certain: Result) {
  require card.result() is none
  claim any full: Card { could_end_as(card, full) and final_result(full) != certain }

  spec for_reds = Card {
    reds: filled(card.reds, :goal(fewest_kicks)),
    blues: filled(card.blues, :failed),
  }

  spec for_blues = Card {
    reds: filled(card.reds, :failed),
    blues: filled(card.blues, :goal(fewest_kicks)),
  }

  prove could_end_as(card, for_reds) and could_end_as(card, for_blues)
  prove final_result(for_reds) != final_result(for_blues)
}

// Each of a row's later marks adds one goal at most, which takes two kicks at least.
proof fn adds_little(row: [Mark], full: [Mark]) {
  require row.size <= full.size and full[..row.size] == row

  spec goals = full.count(is_goal) - row.count(is_goal)
  claim 0 <= goals <= full.size - row.size
  claim full.sum(kicks_in) >= row.sum(kicks_in) + goals * fewest_kicks
  claim if goals == 0 { full.sum(kicks_in) == row.sum(kicks_in) }

  if full.size > row.size { adds_little(row, full[..full.size - 1]) }
}

// A row with the same mark for every attack that's left.
fn filled(row: [Mark], mark: Mark) -> List<Mark> {
  require row.size <= rounds_per_cup
  claim result.size == rounds_per_cup and result[..row.size] == row

  spec left = rounds_per_cup - row.size
  claim result.count(is_goal) == row.count(is_goal) + (if mark is :goal(_) { left } else { 0 })
  claim result.sum(kicks_in) == row.sum(kicks_in) + left * kicks_in(mark)

  row + List.filled(rounds_per_cup - row.size, mark)
}
