test "a ball that leaves by the right end returns on the left, low down if the ends are twisted" {
  from = Square { x: 10, y: 1 }
  expect Gluing.plain.along(from, :right, 1) == Square { x: 0, y: 1 }
  expect Gluing.twisted_sides.along(from, :right, 1) == Square { x: 0, y: 1 }
  expect Gluing.twisted_ends.along(from, :right, 1) == Square { x: 0, y: 5 }
  expect Gluing.twisted_both.along(from, :right, 1) == Square { x: 0, y: 5 }
}

test "a twisted side turns a diagonal the other way" {
  from = Square { x: 2, y: 0 }
  expect Gluing.plain.along(from, :up_right, 2) == Square { x: 4, y: 5 }
  expect Gluing.twisted_sides.along(from, :up_right, 1) == Square { x: 7, y: 6 }
  expect Gluing.twisted_sides.along(from, :up_right, 2) == Square { x: 6, y: 5 }
}

test "a ball that leaves by a corner crosses both seams" {
  corner = Square { x: 0, y: 0 }
  expect Gluing.plain.along(corner, :up_left, 1) == Square { x: 10, y: 6 }
  expect Gluing.twisted_ends.along(corner, :up_left, 1) == Square { x: 10, y: 0 }
  expect Gluing.twisted_sides.along(corner, :up_left, 1) == Square { x: 0, y: 6 }
  expect Gluing.twisted_both.along(corner, :up_left, 1) == corner
}
