import ./helpers { arrange, at }

fn sample(gluing: Gluing) -> Position {
  arrange(gluing, [at(2, 3), at(0, 1), at(3, 5)], [at(4, 3), at(8, 3), at(1, 1)])
}

test "a child who runs over a seam lands where the gluing says" {
  run = Run { child: :gus, dx: -2, dy: 1 }
  expect sample(:plain).after(run).square_of(:gus) == at(9, 2)
  expect sample(:twisted_ends).after(run).square_of(:gus) == at(9, 4)
}

test "nobody runs too far, with the ball, on the spot, into another child or into the box" {
  position = sample(:plain)
  expect position.allows(Run { child: :gus, dx: 1, dy: 3 })
  expect not position.allows(Run { child: :gus, dx: 2, dy: 3 })
  expect not position.allows(Run { child: :fern, dx: 1, dy: 0 })
  expect not position.allows(Run { child: :gus, dx: 0, dy: 0 })
  expect not position.allows(Run { child: :gus, dx: 1, dy: 0 })
  expect not position.allows(Run { child: :jo, dx: 2, dy: 0 })
}

test "two children can't be arranged on one square" {
  squares = [at(0, 0), at(1, 0), at(2, 0), at(3, 0), at(4, 0), at(0, 0)]
  expect Position.arranged(:plain, :fern, squares) is none
}
