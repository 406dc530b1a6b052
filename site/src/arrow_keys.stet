// Where the arrow keys take their cursor.
import ./intent { intent_at }
import ./rules/field { Direction, Point, Square }
import ./rules/game { Game }

// Where an arrow key points, when its cursor is on a square.
pub fn point_keyed(game: Game, from: Square, direction: Direction) -> Point {
  // The cursor crosses the seams as a child would.
  claim game.position.gluing.fold(result) == game.position.gluing.along(from, direction, 1)

  // At the kick, one key from the ball aims that way.
  claim if game.phase is :kicking(_) and from == game.position.ball() {
    intent_at(game, none, result) == :kick(direction)
  }

  // Across a seam, the true square may mean another kick, but its copy beside the ball can't.
  next = from.point().toward(direction, 1)
  is_aiming = game.phase is :kicking(_) and from == game.position.ball()
  if is_aiming { next } else { game.position.gluing.fold(next).point() }
}
