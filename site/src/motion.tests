import ./rules/position { Run }

test "a child who runs off a twisted end is drawn coming in at the mirrored place" {
  position = Game(:twisted_ends).position
  run = Run { child: :jo, dx: 3, dy: 0 }
  halfway = Motion { move: :run(run), outcome: position.after(run), fraction: 0.5 }
  expect child_spot(position, halfway, :jo) == Spot { x: 0.0, y: 5.5 }
  expect child_spot(position, halfway, :gus) == Spot { x: 2.5, y: 5.5 }
}

test "the ball is drawn on each square of its pass in turn" {
  pass = kick(Game(each(field.Gluing.all)).position, each(field.Direction.all))
  for steps in 0..=pass.length {
    expect flying_spot(pass, F64(steps) / F64(pass.length)).point() == pass.square_at(steps).point()
  }
}
