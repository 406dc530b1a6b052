// The line-ups that a cup's number draws for its rounds.
import random { Rng }
import ./fairness { is_a_contest, is_fair }
import ./field { Gluing, Square, height, width }
import ./line_up { LineUp }
import ./position { Position }
import ./teams { Team }

pub const rounds_per_cup = 4
pub const highest_cup_number = 9999

pub type CupNumber = Int where 1 <= it <= highest_cup_number

// Rounds are numbered from 0.
pub type Round = Int where 0 <= it < rounds_per_cup

// How a team's attack starts.
pub fn start_of(gluing: Gluing, number: CupNumber, round: Round, attackers: Team) -> Position {
  claim result.gluing == gluing and result.holder.team == attackers and is_fair(result)

  (reds, blues) = draw_round(gluing, number, round)
  if attackers == :red { reds } else { blues }
}

// A saved cup is drawn again from its number, so a change in what's drawn would spoil it.
fn draw_round(gluing: Gluing, number: CupNumber, round: Round) -> (Position, Position) {
  claim is_fair(result.0) and is_fair(result.1)
  claim result.0.gluing == gluing and have_swapped_places(result.0, result.1)
  claim result.0.square_of(:lina) == Square { x: 4, y: 3 }
    and result.0.square_of(:pip) == Square { x: 8, y: 3 }
  claim round_for(result.0.ball(), number) == round

  var rng = random.stream(number, Int(gluing) * rounds_per_cup + round)

  // Of the line-ups where everyone may stand, about one in six is fair.
  loop {
    line_up = LineUp {
      kicker: any_square(edit rng),
      second: any_square(edit rng),
      third: any_square(edit rng),
      rover: any_square(edit rng),
    }

    if round_for(line_up.kicker, number) != round { continue }
    reds = line_up.position(gluing, :red) else continue
    blues = line_up.position(gluing, :blue) else continue
    if is_a_contest(reds) and is_a_contest(blues) { return (reds, blues) }
  }
}

fn any_square(edit rng: Rng) -> Square { Square { x: rng.below(width), y: rng.below(height) } }

// The kicker's squares are dealt out among a cup's rounds. So no two rounds can have the same
// line-up, and each can be drawn when it starts, which keeps the wait short.
fn round_for(kicker: Square, number: CupNumber) -> Int {
  (kicker.y * width + kicker.x + number) % rounds_per_cup
}

spec fn have_swapped_places(reds: Position, blues: Position) -> Bool {
  reds.gluing == blues.gluing
    and reds.holder == :fern
    and blues.holder == :lina
    and blues.square_of(:lina) == reds.square_of(:fern)
    and blues.square_of(:pip) == reds.square_of(:gus)
    and blues.square_of(:ravi) == reds.square_of(:jo)
    and blues.square_of(:fern) == reds.square_of(:lina)
    and blues.square_of(:gus) == reds.square_of(:pip)
    and blues.square_of(:jo) == reds.square_of(:ravi)
}

// Neither team has a better start than the other, and no round repeats another.
pub proof fn is_even_handed(gluing: Gluing, number: CupNumber, round: Round, other: Round) {
  spec reds = start_of(gluing, number, round, :red)
  claim have_swapped_places(reds, start_of(gluing, number, round, :blue))
  claim reds.square_of(:lina) == Square { x: 4, y: 3 }
    and reds.square_of(:pip) == Square { x: 8, y: 3 }
  claim other == round or start_of(gluing, number, other, :red).ball() != reds.ball()
}
