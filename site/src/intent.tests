import ./drawing/copies { drawn_tiles }
import ./rules/pass { kick, scoring_kicks }
import ./rules/helpers { arrange, at }

fn sample() -> Game {
  reds = [at(1, 1), at(9, 5), at(0, 4)]
  Game.starting_at(arrange(:twisted_ends, reds, [at(4, 3), at(8, 3), at(3, 6)]))
}

fn meaning(game: Game, picked: Child?, x: Int, y: Int) -> Intent? {
  intent_at(game, picked, Point { x, y })
}

test "a child is picked by their true square or by a mirrored copy" {
  expect meaning(sample(), none, 9, 5) == :pick(:gus)
  expect meaning(sample(), none, -2, 1) == :pick(:gus)
  expect meaning(sample(), none, -2, 5) == :mistake(:nobody_picked)
}

test "a run goes the shorter way round" {
  expect meaning(sample(), :jo, 0, 0) == :run(Run { child: :jo, dx: 0, dy: 3 })
  expect meaning(sample(), :jo, 10, 2) == :run(Run { child: :jo, dx: -1, dy: 0 })
}

test "each mistake is told apart" {
  expect meaning(sample(), :jo, 1, 1) == :mistake(:has_ball(:fern))
  expect meaning(sample(), :jo, 4, 3) == :mistake(:wrong_team(:lina))
  expect meaning(sample(), :gus, 7, 5) == :mistake(:in_box)
  expect meaning(sample(), :jo, 4, 5) == :mistake(:too_far(:jo))
}

test "a kick at a teammate goes over the seam, and any other goes toward the pointer" {
  var game = sample()
  game.play(:run(Run { child: :jo, dx: 0, dy: 1 }))
  expect meaning(game, none, 9, 5) == :kick(:left)
  expect meaning(game, none, 9, 2) == :kick(:right)
  expect meaning(game, none, -3, -2) == :kick(:up_left)
}

fn ready_to_kick(position: Position) -> Game {
  var game = Game.starting_at(position.held_by(:fern))
  game.play(:run(game.position.runs(:red)[0]))
  game
}

test "a kick can be aimed by its first square, or by its target" (position: Position) {
  game = ready_to_kick(position)
  for pass in choices(game.position) {
    // This is the square that a kick's button points at.
    expect intent_at(game, none, pass.point_at(1)) == :kick(pass.direction)
    if pass.is_on_target() {
      expect intent_at(game, none, pass.point_at(pass.length)) == :kick(pass.direction)
    }
  }
}

test "a kick that's on target can be aimed from anywhere along its lane" (position: Position) {
  game = ready_to_kick(position)
  for pass in choices(game.position).filter(pass => pass.is_on_target()) {
    for steps in 1..=pass.length {
      expect intent_at(game, none, pass.point_at(steps)) == :kick(pass.direction)
    }
  }
}

test "pointing at any copy of a gold line or of the goal takes a shot" (position: Position) {
  game = ready_to_kick(position)
  for shot in scoring_kicks(game.position) {
    line = List.filled_by(shot.length, i => shot.square_at(i + 1))
    for square in line + [at(6, 2), at(6, 3), at(6, 4)] {
      for tile in drawn_tiles {
        point = position.gluing.image(square, tile)
        some(:kick(direction)) = intent_at(game, none, point) else panic("it's time to kick")
        aimed = kick(game.position, direction)

        // The only others that it may mean are a kick that starts there, and a pass through there.
        lane = List.filled_by(aimed.length, i => aimed.point_at(i + 1))
        expect aimed.ending == :scored
          or point == lane[0]
          or (aimed.ending is :received(_) and lane.has(point))
      }
    }
  }
}
