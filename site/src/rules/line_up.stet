// How the children stand at the start of an attack.
import ./field { Gluing, Square }
import ./position { Position }

// Two defenders always start by the goal, one on each side. The third is the rover, who stands
// where they close the kicker's other shots under every gluing.
data LineUp { kicker: Square, second: Square, third: Square, rover: Square }

const left_keeper = at(4, 3)
const right_keeper = at(8, 3)

const line_ups = [
  LineUp { kicker: at(1, 3), second: at(2, 5), third: at(9, 1), rover: at(9, 6) },
  LineUp { kicker: at(3, 5), second: at(2, 0), third: at(10, 5), rover: at(1, 3) },
  LineUp { kicker: at(9, 1), second: at(1, 4), third: at(3, 1), rover: at(3, 6) },
]

fn at(x: Int, y: Int) -> Square { Square { x, y } }

// Attacks are numbered from 0. The Reds go first, and the Blues then get the same line-up.
pub fn for_attack(gluing: Gluing, attack: Int) -> Position {
  claim result.gluing == gluing and (result.holder.team == :red) == (attack % 2 == 0)

  LineUp { kicker, second, third, rover } = line_ups[(attack / 2).floor_mod(line_ups.size)]
  position = if attack % 2 == 0 {
    Position.arranged(gluing, :fern, [kicker, second, third, left_keeper, right_keeper, rover])
  } else {
    Position.arranged(gluing, :lina, [left_keeper, right_keeper, rover, kicker, second, third])
  }

  position else panic("a line-up puts a child where they can't stand")
}
