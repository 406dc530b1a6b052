// The one goal, which both teams shoot at from either side. It stands a little off center, so that
// a mirror moves it.
import ./field { Square }

pub const column = 6
pub const top_coat = 1
pub const bottom_coat = 5

pub fn is_coat(square: Square) -> Bool {
  square.x == column and (square.y == top_coat or square.y == bottom_coat)
}

pub fn is_between_coats(square: Square) -> Bool {
  square.x == column and top_coat < square.y < bottom_coat
}

// Nobody may stand in the box round the goal. Otherwise one defender on the line would close it for
// good.
pub fn is_in_box(square: Square) -> Bool {
  column - 1 <= square.x <= column + 1 and top_coat <= square.y <= bottom_coat
}
