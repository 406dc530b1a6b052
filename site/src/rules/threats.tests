import ./helpers { arrange, at }

test "a shot runs over the seams to the goal, through a teammate who could step aside" {
  reds = [at(1, 3), at(0, 2), at(9, 1)]
  position = arrange(:plain, reds, [at(4, 3), at(8, 3), at(0, 0)])
  expect shots(position).map(shot => (shot.direction, Int(shot.length), shot.last_square()))
    == [(Direction.up_left, 6, at(6, 4)), (Direction.down_left, 6, at(6, 2))]
  expect kick(position, :up_left).ending == :received(:gus)
}
