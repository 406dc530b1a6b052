import ./defense { has_shot }
import ./helpers { arrange, at, verdict_by_playing, verdict_of }
import ./teams { Child }

test "cups 1 to 100 have fair line-ups, which vary widely" {
  set_time_limit(5m)
  gluing = each(Gluing.all)
  var seen = Set<Position>()
  for number in 1..=100 {
    starts = List.filled_by(4, round => start_of(gluing, number, round, :red))
    expect Set.of(starts).size == 4
    for start in starts {
      expect start.square_of(:lina) == at(4, 3) and start.square_of(:pip) == at(8, 3)
      expect verdict_of(start, has_shot) == :fair
      seen.add(start)
    }
  }

  expect seen.size >= 380

  // There are 60 squares for them to stand on.
  for child in [Child.fern, Child.gus, Child.jo, Child.ravi] {
    var squares = Set<Square>()
    for start in seen { squares.add(start.square_of(child)) }
    expect squares.size >= 40
  }
}

test "a round of the first cup and the last is fair to both teams, when every kick is played" {
  set_time_limit(120s)
  (gluing, (number, round)) = (each(Gluing.all), each((1, 0), (9999, 3)))
  (reds, blues) = (start_of(gluing, number, round, :red), start_of(gluing, number, round, :blue))
  expect verdict_by_playing(reds) == :fair and verdict_by_playing(blues) == :fair
  for (red, blue) in [(Child.fern, Child.lina), (Child.gus, Child.pip), (Child.jo, Child.ravi)] {
    expect reds.square_of(red) == blues.square_of(blue)
      and reds.square_of(blue) == blues.square_of(red)
  }
}

// If this fails, then cups that were saved or shared no longer have the line-ups that they did.
test "a cup's number draws the line-ups that it always has" {
  (round, reds, rover) = each(
    (0, [at(1, 3), at(3, 0), at(6, 0)], at(2, 2)),
    (1, [at(3, 4), at(9, 4), at(9, 6)], at(2, 1)),
    (2, [at(10, 6), at(9, 6), at(8, 2)], at(3, 6)),
    (3, [at(5, 0), at(0, 6), at(2, 3)], at(9, 2)),
  )
  expect start_of(:twisted_both, 42, round, :red)
    == arrange(:twisted_both, reds, [at(4, 3), at(8, 3), rover])
}
