import ./field { Gluing }
import ./helpers { arrange, at }

fn defended(position: Position) -> Position {
  position.after(place_defender(position) else return position)
}

test "the page closes a direct shot" {
  reds = [at(3, 1), at(2, 0), at(2, 2)]
  position = arrange(:plain, reds, [at(1, 5), at(8, 3), at(9, 6)])
  expect lines_to_goal(position) == [:down_right] and kick(position, :down_right).seams() == 0
  expect lines_to_goal(defended(position)).is_empty()
}

test "the page closes shots that only go the long way round" {
  reds = [at(1, 3), at(2, 5), at(9, 1)]
  position = arrange(each(Gluing.plain, Gluing.twisted_ends), reds, [at(4, 3), at(8, 3), at(0, 0)])
  expect lines_to_goal(position) == [:up_left, :down_left]
  expect lines_to_goal(position).all(direction => kick(position, direction).seams() == 2)
  expect lines_to_goal(defended(position)).is_empty()
}

test "the page isn't fooled by a teammate who stands in a shot's way and then steps aside" {
  reds = [at(1, 3), at(0, 2), at(9, 1)]
  screened = arrange(:plain, reds, [at(4, 3), at(8, 3), at(0, 0)])
  expect lines_to_goal(screened) == [:up_left, :down_left]
  position = defended(screened)
  for run in position.runs(:red) {
    expect Direction.all.all(direction => kick(position.after(run), direction).ending != :scored)
  }
}

// Each has two lines to the goal, and only one can be closed. Gus and Jo are both in the way of
// one.
test "the page closes the shot, and not the decoy" {
  (gluing, reds, blues) = each(
    (Gluing.plain, [at(10, 2), at(3, 2), at(1, 2)], [at(3, 4), at(3, 5), at(0, 6)]),
    (Gluing.twisted_sides, [at(2, 3), at(10, 3), at(0, 3)], [at(0, 0), at(2, 0), at(1, 1)]),
  )
  decoyed = arrange(gluing, reds, blues)
  expect lines_to_goal(decoyed) == [:left, :right]
  position = defended(decoyed)
  expect lines_to_goal(position).size == 1
  for run in position.runs(:red) {
    expect Direction.all.all(direction => kick(position.after(run), direction).ending != :scored)
  }
}

fn concedes(position: Position) -> Bool {
  position.runs(:red).any(run => not pass.scoring_kicks(position.after(run)).is_empty())
}

// These are the only ways for Gus and Jo to stand in two lines at once.
test "two decoys at once cost the page no goal, and no extra line" (blues: [Square; 3]) {
  for (gluing, reds) in [
    (Gluing.plain, [at(6, 0), at(8, 2), at(4, 2)]),
    (Gluing.plain, [at(6, 0), at(8, 5), at(4, 5)]),
    (Gluing.plain, [at(6, 6), at(8, 1), at(4, 1)]),
    (Gluing.plain, [at(6, 6), at(8, 4), at(4, 4)]),
    (Gluing.twisted_both, [at(6, 0), at(8, 6), at(10, 4)]),
    (Gluing.twisted_both, [at(6, 6), at(8, 0), at(10, 2)]),
  ] {
    squares = [reds[0], reds[1], reds[2], blues[0], blues[1], blues[2]]
    position = Position.arranged(gluing, :fern, squares) else continue
    chosen = defended(position)
    options = [position] + position.runs(:blue).map(run => position.after(run))
    expect not concedes(chosen) or options.all(concedes)
    expect options.all(option => lines_to_goal(chosen).size <= lines_to_goal(option).size)
  }
}
