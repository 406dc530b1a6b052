import ../rules/field { Square }

// Where a browser would put a spot, given "translate(x y) scale(x y)".
fn transformed(transform: Str, spot: Spot) -> Spot {
  plain = transform.replace("translate(", "").replace("scale(", "").replace(")", "")
  [x, y, scale_x, scale_y] = plain.split(' ').list().filter_map(word => word.to_float())
    else panic("a transform has four numbers")
  Spot { x: x + scale_x * spot.x, y: y + scale_y * spot.y }
}

// Four kicks and the replay's margin don't reach further than these copies.
test "in each copy that a replay can show, a square is drawn where the rules find it" {
  gluing = each(Gluing.all)
  tiles = tiles_between(Tile { column: -7, row: -10 }, Tile { column: 7, row: 10 })
  expect Set.of(tiles).size == 15 * 21
  for tile in tiles {
    for square in [Square { x: 0, y: 0 }, Square { x: 9, y: 1 }, Square { x: 10, y: 6 }] {
      drawn = transformed(tile_transform(gluing, tile), middle_of(square.point()))
      expect drawn == middle_of(gluing.image(square, tile))
      expect fold_spot(gluing, drawn) == middle_of(square.point())
    }
  }
}
