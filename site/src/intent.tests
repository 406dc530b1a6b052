import ./drawing/copies { drawn_tiles }
import ./drawing/plane { middle_of, tiles_between }
import ./rules/field { Slope, Tile }
import ./rules/pass { kick, scoring_kicks }
import ./rules/helpers { arrange, at }

fn sample() -> Game {
  reds = [at(1, 1), at(9, 5), at(0, 4)]
  Game.starting_at(arrange(:twisted_ends, reds, [at(4, 3), at(8, 3), at(3, 6)]))
}

fn meaning(game: Game, picked: Child?, x: Int, y: Int) -> Intent? {
  intent_at(game, picked, Point { x, y })
}

test "a child is picked by their true square or by a mirrored copy" {
  expect meaning(sample(), none, 9, 5) == :pick(:gus)
  expect meaning(sample(), none, -2, 1) == :pick(:gus)
  expect meaning(sample(), none, -2, 5) == :mistake(:nobody_picked)
}

test "a run goes the shorter way round" {
  expect meaning(sample(), :jo, 0, 0) == :run(Run { child: :jo, dx: 0, dy: 3 })
  expect meaning(sample(), :jo, 10, 2) == :run(Run { child: :jo, dx: -1, dy: 0 })
}

test "each mistake is told apart" {
  expect meaning(sample(), :jo, 1, 1) == :mistake(:picked_holder(:fern))
  expect meaning(sample(), :jo, 4, 3) == :mistake(:wrong_team(:lina))
  expect meaning(sample(), :gus, 7, 5) == :mistake(:in_box)
  expect meaning(sample(), :jo, 4, 5) == :mistake(:too_far(:jo))
}

test "a kick at a teammate goes over the seam, and any other goes toward the pointer" {
  var game = sample()
  game.play(:run(Run { child: :jo, dx: 0, dy: 1 }))
  expect meaning(game, none, 9, 5) == :kick(:left)
  expect meaning(game, none, 9, 2) == :kick(:right)
  expect meaning(game, none, -3, -2) == :kick(:up_left)
}

fn ready_to_kick(position: Position) -> Game {
  var game = Game.starting_at(position.held_by(:fern))
  game.play(:run(game.position.runs(:red)[0]))
  game
}

test "a kick can be aimed by its first square, or by its target" (position: Position) {
  game = ready_to_kick(position)
  for pass in choices(game.position) {
    // This is the square that a kick's button points at.
    expect intent_at(game, none, pass.point_at(1)) == :kick(pass.direction)
    if pass.is_on_target() {
      expect intent_at(game, none, pass.point_at(pass.length)) == :kick(pass.direction)
    }
  }
}

test "a kick that's on target can be aimed from anywhere along its lane" (position: Position) {
  game = ready_to_kick(position)
  for pass in choices(game.position).filter(pass => pass.is_on_target()) {
    for steps in 1..=pass.length {
      point = pass.point_at(steps)

      // A kick that comes back gives way on the true square where another kick starts.
      other = choices(game.position).first_where(other => other.square_at(1).point() == point)
      meant = if pass.ending == :received(:fern) { other else pass } else { pass }
      expect intent_at(game, none, point) == :kick(meant.direction)
    }
  }
}

test "pointing at any copy of a gold line or of the goal takes a shot" (position: Position) {
  game = ready_to_kick(position)
  for shot in scoring_kicks(game.position) {
    line = List.filled_by(shot.length, i => shot.square_at(i + 1))
    for square in line + [at(6, 2), at(6, 3), at(6, 4)] {
      for tile in drawn_tiles {
        point = position.gluing.image(square, tile)
        some(:kick(direction)) = intent_at(game, none, point) else panic("it's time to kick")
        aimed = kick(game.position, direction)

        // The only others that it may mean are a kick that starts there, and a pass through there.
        lane = List.filled_by(aimed.length, i => aimed.point_at(i + 1))
        expect aimed.ending == :scored
          or point == lane[0]
          or (aimed.ending is :received(_) and lane.has(point))
      }
    }
  }
}

// The copy of a gold line that starts in one of the fields.
data GoldLine { start: Point, dx: Int, dy: Int, length: Int }

fn line_from(tile: Tile, shot: Pass) -> GoldLine {
  (gluing, direction) = (shot.position.gluing, shot.direction)
  GoldLine {
    start: gluing.image(shot.position.ball(), tile),
    dx: if gluing.flips_x(tile) { -direction.dx } else { direction.dx },
    dy: if gluing.flips_y(tile) { -direction.dy } else { direction.dy },
    length: shot.length,
  }
}

// The place that's some steps along the line, and some squares to one side of it.
fn GoldLine.place(self, steps: F64, aside: F64) -> Spot {
  ahead = Spot { x: F64(@dx), y: F64(@dy) }
  across = Spot { x: -ahead.y, y: ahead.x } * (1.0 / ahead.x.hypot(ahead.y))
  middle_of(@start) + ahead * steps + across * aside
}

fn gap(a: Spot, b: Spot) -> F64 { (a.x - b.x).hypot(a.y - b.y) }

fn is_rolled_over(shots: [Pass], square: Square) -> Bool {
  shots.any(shot => any steps in 1..=shot.length { shot.square_at(steps) == square })
}

test "a place by any copy of a gold line means the nearest square that a shot rolls over" (
  position: Position,
  column: Slope,
  row: Slope,
) {
  game = ready_to_kick(position)
  (gluing, shots) = (position.gluing, scoring_kicks(game.position))
  for shot in shots {
    line = line_from(Tile { column, row }, shot)
    for step in 1..=line.length {
      for (short_by, aside) in [(0.6, 0.32), (0.55, -0.2), (0.45, 0.2), (0.4, -0.32), (0.1, 0.32)] {
        spot = line.place(F64(step) - short_by, aside)
        meant = point_meant(game, spot)
        if gluing.fold(spot.point()) == game.position.ball() {
          expect meant == spot.point()
        } else {
          nearest = line.place(F64(if short_by > 0.5 { max(1, step - 1) } else { step }), 0.0)
          expect is_rolled_over(shots, gluing.fold(meant))
          expect gap(middle_of(meant), spot) <= gap(nearest, spot)
        }
      }
    }
  }
}

// A slow model, which walks along every copy of every shot that could come near.
fn is_by_a_line(shots: [Pass], spot: Spot) -> Bool {
  tiles = tiles_between(Tile { column: -4, row: -4 }, Tile { column: 4, row: 4 })
  shots
    .flat_map(shot => tiles.map(tile => line_from(tile, shot)))
    .any(line => any i in 0..=10 * line.length {
      gap(line.place(F64(i) / 10.0, 0.0), spot) < 0.343
    })
}

test "any other place means its own square, and so does every place before the kick" (
  position: Position,
) {
  game = ready_to_kick(position)
  shots = scoring_kicks(game.position)
  for shot in shots {
    line = line_from(Tile { column: 0, row: 0 }, shot)

    // This goes on past both ends of the line.
    for step in 0..=line.length + 1 {
      between = F64(step) - 0.49
      for spot in [line.place(between, -0.35), line.place(between, 0.35)] {
        expect point_meant(game, spot) == spot.point() or is_by_a_line(shots, spot)
      }

      close = line.place(between, 0.2)
      if step == 0 or step > line.length {
        expect point_meant(game, close) == close.point() or is_by_a_line(shots, close)
      }

      expect point_meant(Game.starting_at(game.position), close) == close.point()
    }
  }
}

test "a square across a seam kicks over it, even if the opposite kick would also be received" {
  reds = [at(10, 0), each(at(8, 0), at(2, 5)), at(2, 6)]
  var game = Game.starting_at(arrange(:plain, reds, [at(4, 3), at(8, 3), at(3, 4)]))
  game.play(:stay_put)
  expect kick(game.position, :left).ending is :received(_)
  expect meaning(game, none, 0, 0) == :kick(:right)
}

test "a teammate's lane across the whole field keeps its last square, but Right still aims right" {
  reds = [at(10, 0), at(0, 0), at(2, 6)]
  var game = Game.starting_at(arrange(:plain, reds, [at(4, 3), at(8, 3), at(3, 4)]))
  game.play(:stay_put)
  expect meaning(game, none, 0, 0) == :kick(:left)
  expect intent_at(game, none, point_keyed(game, at(10, 0), :right)) == :kick(:right)
}
