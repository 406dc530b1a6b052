import ../arrow_keys { point_keyed }
import ../drawing/copies { drawn_tiles }
import ../intent { Intent, intent_at }
import ../rules/game { Game }
import ../rules/helpers { arrange, at, ready_to_kick }
import ../rules/pass { scoring_kicks }
import ../rules/position { Run }

fn meaning(game: Game, x: Int, y: Int) -> Intent? { intent_at(game, none, Point { x, y }) }

test "a kick at a teammate goes over the seam, and any other goes toward the pointer" {
  reds = [at(1, 1), at(9, 5), at(0, 4)]
  var game = Game.starting_at(arrange(:twisted_ends, reds, [at(4, 3), at(8, 3), at(3, 6)]))
  game.play(:run(Run { child: :jo, dx: 0, dy: 1 }))
  expect meaning(game, 9, 5) == :kick(:left)
  expect meaning(game, 9, 2) == :kick(:right)
  expect meaning(game, -3, -2) == :kick(:up_left)
}

test "a kick can be aimed by its first square, or by its target" (position: Position) {
  game = ready_to_kick(position)
  for pass in choices(game.position) {
    expect intent_at(game, none, pass.point_at(1)) == :kick(pass.direction)
    if pass.is_on_target() {
      expect intent_at(game, none, pass.point_at(pass.length)) == :kick(pass.direction)
    }
  }
}

test "a kick that's on target can be aimed from anywhere along its lane" (position: Position) {
  game = ready_to_kick(position)
  for pass in choices(game.position).filter(pass => pass.is_on_target()) {
    for steps in 1..=pass.length {
      point = pass.point_at(steps)

      // A kick that comes back gives way on the true square where another kick starts.
      other = choices(game.position).first_where(other => other.square_at(1).point() == point)
      meant = if pass.ending == :received(:fern) { other else pass } else { pass }
      expect intent_at(game, none, point) == :kick(meant.direction)
    }
  }
}

test "pointing at any copy of a gold line or of the goal takes a shot" (position: Position) {
  game = ready_to_kick(position)
  for shot in scoring_kicks(game.position) {
    line = List.filled_by(shot.length, i => shot.square_at(i + 1))
    for square in line + [at(6, 2), at(6, 3), at(6, 4)] {
      for tile in drawn_tiles {
        point = position.gluing.image(square, tile)
        some(:kick(direction)) = intent_at(game, none, point) else panic("it's time to kick")
        aimed = kick(game.position, direction)

        // The only others that it may mean are a kick that starts there, and a pass through there.
        lane = List.filled_by(aimed.length, i => aimed.point_at(i + 1))
        expect aimed.ending == :scored
          or point == lane[0]
          or (aimed.ending is :received(_) and lane.has(point))
      }
    }
  }
}

test "a square across a seam kicks over it, even if the opposite kick would also be received" {
  reds = [at(10, 0), each(at(8, 0), at(2, 5)), at(2, 6)]
  var game = Game.starting_at(arrange(:plain, reds, [at(4, 3), at(8, 3), at(3, 4)]))
  game.play(:stay_put)
  expect kick(game.position, :left).ending is :received(_)
  expect meaning(game, 0, 0) == :kick(:right)
}

test "a teammate's lane across the whole field keeps its last square, but Right still aims right" {
  reds = [at(10, 0), at(0, 0), at(2, 6)]
  var game = Game.starting_at(arrange(:plain, reds, [at(4, 3), at(8, 3), at(3, 4)]))
  game.play(:stay_put)
  expect meaning(game, 0, 0) == :kick(:left)
  expect intent_at(game, none, point_keyed(game, at(10, 0), :right)) == :kick(:right)
}
