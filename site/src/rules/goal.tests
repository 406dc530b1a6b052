import ./field { height, width }

fn sign(square: Square) -> Str {
  match (is_in_box(square), is_coat(square), is_between_coats(square)) {
    (false, false, false) => "."
    (true, false, false) => "b"
    (true, true, false) => "C"
    (true, false, true) => "G"
    else => "?"
  }
}

// The claims take these squares as given.
test "the coats, the goal between them and the box are where this map has them" {
  rows = List.filled_by(height, y => List.filled_by(width, x => sign(Square { x, y })).join(""))
  expect rows.join("\n") == """
    ...........
    .....bCb...
    .....bGb...
    .....bGb...
    .....bGb...
    .....bCb...
    ...........
    """
}
