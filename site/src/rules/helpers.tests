import ./field { Gluing, Square }
import ./position { Position }

pub fn at(x: Int, y: Int) -> Square { Square { x, y } }

// Fern has the ball. The Reds are Fern, Gus and Jo, and the Blues are Lina, Pip and Ravi.
pub fn arrange(gluing: Gluing, reds: [Square; 3], blues: [Square; 3]) -> Position {
  squares = [reds[0], reds[1], reds[2], blues[0], blues[1], blues[2]]
  Position.arranged(gluing, :fern, squares) else panic("the children can't stand there")
}
