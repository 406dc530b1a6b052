// Places in a drawing, where each square is one unit across.
import ../rules/field { Gluing, Point, Tile, height, width }

pub data Spot { x: F64 = 0.0, y: F64 = 0.0 }
pub Spot is vector

pub fn middle_of(point: Point) -> Spot { Spot { x: F64(point.x) + 0.5, y: F64(point.y) + 0.5 } }

pub fn Spot.point(self) -> Point { Point { x: whole(@x), y: whole(@y) } }
pub fn Spot.toward(self, to: Spot, fraction: F64) -> Spot { self + (to - self) * fraction }
pub fn Spot.coordinates(self) -> Text { "{@x.to_fixed(2)} {@y.to_fixed(2)}" }
pub fn Spot.translation(self) -> Text { "translate({@coordinates()})" }

pub fn Spot.distance_to(self, to: Spot) -> F64 { (to.x - @x).hypot(to.y - @y) }

// The line stops at both of its ends.
pub fn Spot.distance_to_line(self, from: Spot, to: Spot) -> F64 {
  (line, offset) = (to - from, self - from)
  fraction = (offset.x * line.x + offset.y * line.y) / (line.x * line.x + line.y * line.y)
  @distance_to(from.toward(to, fraction.clamp(0.0, 1.0)))
}

fn whole(number: F64) -> Int {
  number.floor().to_int() else panic("a spot is off the plane")
}

// The SVG transform that lays a drawing of the true field over one of its copies.
pub fn tile_transform(gluing: Gluing, tile: Tile) -> Text {
  (scale_x, column) = if gluing.flips_x(tile) { (-1, tile.column + 1) } else { (1, tile.column) }
  (scale_y, row) = if gluing.flips_y(tile) { (-1, tile.row + 1) } else { (1, tile.row) }
  "translate({column * width} {row * height}) scale({scale_x} {scale_y})"
}

pub fn tiles_between(first: Tile, last: Tile) -> List<Tile> {
  var tiles = List<Tile>()
  for row in first.row..=last.row {
    for column in first.column..=last.column { tiles.push(Tile { column, row }) }
  }

  tiles
}

// Where a spot in a copy is on the true field. This undoes `tile_transform`.
pub fn fold_from(gluing: Gluing, tile: Tile, spot: Spot) -> Spot {
  (x, y) = (spot.x - F64(tile.column * width), spot.y - F64(tile.row * height))
  Spot {
    x: if gluing.flips_x(tile) { F64(width) - x } else { x },
    y: if gluing.flips_y(tile) { F64(height) - y } else { y },
  }
}

pub fn fold_spot(gluing: Gluing, spot: Spot) -> Spot {
  fold_from(gluing, spot.point().tile(), spot)
}
