import ./rules/helpers { arrange, at }

fn sample() -> Game {
  reds = [at(1, 1), at(9, 5), at(0, 4)]
  Game.starting_at(arrange(:twisted_ends, reds, [at(4, 3), at(8, 3), at(3, 6)]))
}

fn meaning(game: Game, picked: Child?, x: Int, y: Int) -> Intent? {
  intent_at(game, picked, Point { x, y })
}

test "a child is picked by their true square or by a mirrored copy" {
  expect meaning(sample(), none, 9, 5) == :pick(:gus)
  expect meaning(sample(), none, -2, 1) == :pick(:gus)
  expect meaning(sample(), none, -2, 5) == :mistake(:nobody_picked)
}

test "a run goes the shorter way round" {
  expect meaning(sample(), :jo, 0, 0) == :run(Run { child: :jo, dx: 0, dy: 3 })
  expect meaning(sample(), :jo, 10, 2) == :run(Run { child: :jo, dx: -1, dy: 0 })
}

test "each mistake is told apart" {
  expect meaning(sample(), :jo, 1, 1) == :mistake(:picked_holder(:fern))
  expect meaning(sample(), :jo, 4, 3) == :mistake(:wrong_team(:lina))
  expect meaning(sample(), :gus, 7, 5) == :mistake(:in_box)
  expect meaning(sample(), :jo, 4, 5) == :mistake(:too_far(:jo))
}
