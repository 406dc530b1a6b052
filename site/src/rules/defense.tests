import ./field { Gluing }
import ./helpers { arrange, at }

fn defended(position: Position) -> Position {
  position.after(place_defender(position) else return position)
}

test "the page closes a direct shot" {
  reds = [at(3, 1), at(2, 0), at(2, 2)]
  position = arrange(:plain, reds, [at(1, 5), at(8, 3), at(9, 6)])
  expect shots(position) == [:down_right] and kick(position, :down_right).seams() == 0
  expect shots(defended(position)).is_empty()
}

test "the page closes shots that only go the long way round" {
  reds = [at(1, 3), at(2, 5), at(9, 1)]
  position = arrange(each(Gluing.plain, Gluing.twisted_ends), reds, [at(4, 3), at(8, 3), at(0, 0)])
  expect shots(position) == [:up_left, :down_left]
  expect shots(position).all(direction => kick(position, direction).seams() == 2)
  expect shots(defended(position)).is_empty()
}

test "the page isn't fooled by a teammate who stands in a shot's way and then steps aside" {
  reds = [at(1, 3), at(0, 2), at(9, 1)]
  screened = arrange(:plain, reds, [at(4, 3), at(8, 3), at(0, 0)])
  expect shots(screened) == [:up_left, :down_left]
  position = defended(screened)
  for run in position.runs(:red) {
    expect Direction.all.all(direction => kick(position.after(run), direction).ending != :scored)
  }
}
