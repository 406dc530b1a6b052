import ../rules/field { Slope, Square, Tile }
import ../rules/helpers { ready_to_kick }
import ../rules/position { Position }

// The copy of a gold line that starts in one of the fields.
data GoldLine { start: Point, dx: Int, dy: Int, length: Int }

fn line_from(tile: Tile, shot: Pass) -> GoldLine {
  (gluing, direction) = (shot.position.gluing, shot.direction)
  GoldLine {
    start: gluing.image(shot.position.ball(), tile),
    dx: if gluing.flips_x(tile) { -direction.dx } else { direction.dx },
    dy: if gluing.flips_y(tile) { -direction.dy } else { direction.dy },
    length: shot.length,
  }
}

// The place that's some steps along the line, and some squares to one side of it.
fn GoldLine.place(self, steps: F64, aside: F64) -> Spot {
  ahead = Spot { x: F64(@dx), y: F64(@dy) }
  across = Spot { x: -ahead.y, y: ahead.x } * (1.0 / ahead.x.hypot(ahead.y))
  middle_of(@start) + ahead * steps + across * aside
}

fn gap(a: Spot, b: Spot) -> F64 { (a.x - b.x).hypot(a.y - b.y) }

fn is_rolled_over(shots: [Pass], square: Square) -> Bool {
  shots.any(shot => any steps in 1..=shot.length { shot.square_at(steps) == square })
}

test "a place by any copy of a gold line means the nearest square that a shot rolls over" (
  position: Position,
  column: Slope,
  row: Slope,
) {
  game = ready_to_kick(position)
  (gluing, shots) = (position.gluing, scoring_kicks(game.position))
  for shot in shots {
    line = line_from(Tile { column, row }, shot)
    for step in 1..=line.length {
      for (short_by, aside) in [(0.6, 0.32), (0.55, -0.2), (0.45, 0.2), (0.4, -0.32), (0.1, 0.32)] {
        spot = line.place(F64(step) - short_by, aside)
        meant = point_meant(game, spot)
        if gluing.fold(spot.point()) == game.position.ball() {
          expect meant == spot.point()
        } else {
          nearest = line.place(F64(if short_by > 0.5 { max(1, step - 1) } else { step }), 0.0)
          expect is_rolled_over(shots, gluing.fold(meant))
          expect gap(middle_of(meant), spot) <= gap(nearest, spot)
        }
      }
    }
  }
}

// A slow model, which walks along every copy of every shot that could come near.
fn is_by_a_line(shots: [Pass], spot: Spot) -> Bool {
  tiles = tiles_between(Tile { column: -4, row: -4 }, Tile { column: 4, row: 4 })
  shots
    .flat_map(shot => tiles.map(tile => line_from(tile, shot)))
    .any(line => any i in 0..=10 * line.length {
      gap(line.place(F64(i) / 10.0, 0.0), spot) < 0.343
    })
}

test "any other place means its own square, and so does every place before the kick" (
  position: Position,
) {
  game = ready_to_kick(position)
  shots = scoring_kicks(game.position)
  for shot in shots {
    line = line_from(Tile { column: 0, row: 0 }, shot)

    // This goes on past both ends of the line.
    for step in 0..=line.length + 1 {
      between = F64(step) - 0.49
      for spot in [line.place(between, -0.35), line.place(between, 0.35)] {
        expect point_meant(game, spot) == spot.point() or is_by_a_line(shots, spot)
      }

      close = line.place(between, 0.2)
      if step == 0 or step > line.length {
        expect point_meant(game, close) == close.point() or is_by_a_line(shots, close)
      }

      expect point_meant(Game.starting_at(game.position), close) == close.point()
    }
  }
}
