// How the children stand at the start of an attack.
import ./field { Gluing, Square }
import ./position { Position }
import ./teams { Team }

// Two defenders always start by the goal, one on each side. The third is the rover.
pub data LineUp { kicker: Square, second: Square, third: Square, rover: Square }

const left_keeper = at(4, 3)
const right_keeper = at(8, 3)

// In each of these, the rover closes the kicker's other shots under every gluing.
const line_ups = [
  LineUp { kicker: at(1, 3), second: at(2, 5), third: at(9, 1), rover: at(9, 6) },
  LineUp { kicker: at(3, 5), second: at(2, 0), third: at(10, 5), rover: at(1, 3) },
  LineUp { kicker: at(9, 1), second: at(1, 4), third: at(3, 1), rover: at(3, 6) },
]

fn at(x: Int, y: Int) -> Square { Square { x, y } }

// Returns none if a child would be in the box, or on another's square.
pub fn LineUp.position(self, gluing: Gluing, attackers: Team) -> Position? {
  claim if result is some(position) {
    position.gluing == gluing and position.holder.team == attackers
  }

  match attackers {
    :red => Position.arranged(gluing, :fern, [
      @kicker,
      @second,
      @third,
      left_keeper,
      right_keeper,
      @rover,
    ])
    :blue => Position.arranged(gluing, :lina, [
      left_keeper,
      right_keeper,
      @rover,
      @kicker,
      @second,
      @third,
    ])
  }
}

// This is for a First to 3. Attacks are numbered from 0. The Reds go first, and the Blues then get
// the same line-up.
pub fn for_attack(gluing: Gluing, attack: Int) -> Position {
  claim result.gluing == gluing and (result.holder.team == :red) == (attack % 2 == 0)

  line_up = line_ups[(attack / 2).floor_mod(line_ups.size)]
  position = line_up.position(gluing, if attack % 2 == 0 { :red } else { :blue })
  position else panic("a line-up puts a child where they can't stand")
}
