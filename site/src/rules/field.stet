// The field, and the ways to glue its edges together.
//
// There are two kinds of place. A Square is on the one true field. A Point is on the endless plane
// that copies of the field cover, where every pass is a straight line. `fold` finds the Square that
// a Point is a copy of.
import json { Json }
import ./seams

pub const width = 11
pub const height = 7

pub data Square { x: Int, y: Int } where 0 <= x < width and 0 <= y < height
pub data Point { x: Int, y: Int }

// One copy of the field. The true field is in column 0 and row 0.
pub data Tile { column: Int, row: Int }

// The ends are the left and right edges, and the sides are the top and bottom ones.
pub table Gluing | twists_ends: Bool | twists_sides: Bool {
  plain          | false             | false
  twisted_ends   | true              | false
  twisted_sides  | false             | true
  twisted_both   | true              | true
}

pub Gluing is Json

pub type Slope = Int where -1 <= it <= 1

pub table Direction | dx: Slope | dy: Slope {
  up_left           | -1        | -1
  up                | 0         | -1
  up_right          | 1         | -1
  left              | -1        | 0
  right             | 1         | 0
  down_left         | -1        | 1
  down              | 0         | 1
  down_right        | 1         | 1
}

pub Direction is Json

pub fn Square.point(self) -> Point { Point { x: @x, y: @y } }

fn Square.is_on_edge(self) -> Bool { @x == 0 or @x == width - 1 or @y == 0 or @y == height - 1 }

pub fn Point.toward(self, direction: Direction, steps: Int) -> Point {
  Point { x: @x + direction.dx * steps, y: @y + direction.dy * steps }
}

pub fn Point.tile(self) -> Tile {
  Tile { column: @x.floor_div(width), row: @y.floor_div(height) }
}

// Each twisted end between the true field and a copy turns the copy upside down.
pub fn Gluing.flips_y(self, tile: Tile) -> Bool { @twists_ends and tile.column.floor_mod(2) == 1 }

// Each twisted side swaps the copy's left and right.
pub fn Gluing.flips_x(self, tile: Tile) -> Bool { @twists_sides and tile.row.floor_mod(2) == 1 }

pub fn Gluing.fold(self, point: Point) -> Square {
  (x, y) = (point.x.floor_mod(width), point.y.floor_mod(height))
  tile = point.tile()
  Square {
    x: if @flips_x(tile) { width - 1 - x } else { x },
    y: if @flips_y(tile) { height - 1 - y } else { y },
  }
}

// Where a square appears in one copy of the field.
pub fn Gluing.image(self, square: Square, tile: Tile) -> Point {
  claim @fold(result) == square and result.tile() == tile

  Point {
    x: tile.column * width + (if @flips_x(tile) { width - 1 - square.x } else { square.x }),
    y: tile.row * height + (if @flips_y(tile) { height - 1 - square.y } else { square.y }),
  }
}

// No square appears twice in the same copy.
pub proof fn appears_once(gluing: Gluing, a: Point, b: Point) {
  claim if a.tile() == b.tile() and gluing.fold(a) == gluing.fold(b) { a == b }
}

// The square that a ball is on after rolling some steps in a straight line.
pub fn Gluing.along(self, from: Square, direction: Direction, steps: Int) -> Square {
  @fold(from.point().toward(direction, steps))
}

// Whether two squares share an edge. That edge may be part of a seam.
pub fn Gluing.are_beside(self, a: Square, b: Square) -> Bool {
  claim result == seams.touch(self, a, b)

  // This is asked for every step of every kick, and seldom needs the seams.
  if not (a.is_on_edge() and b.is_on_edge()) { return (a.x - b.x).abs() + (a.y - b.y).abs() == 1 }

  @along(a, :up, 1) == b
    or @along(a, :down, 1) == b
    or @along(a, :left, 1) == b
    or @along(a, :right, 1) == b
}

pub proof fn beside_is_mutual(gluing: Gluing, a: Square, b: Square) {
  claim gluing.are_beside(a, b) == gluing.are_beside(b, a)
}
