// Which square a mouse or a finger stands for. At the kick, a place by a gold line snaps to it.
import ../drawing/plane { Spot, fold_from, fold_spot, middle_of, tiles_between }
import ../rules/field { Direction, Point, height, width }
import ../rules/game { Game }
import ../rules/pass { Pass, longest_pass, scoring_kicks }

// A place this near a gold line, in squares, counts as on it.
const line_reach = 1.0 / 3.0

// These are all the fields that a kick can get to.
const tiles_in_range = tiles_between(
  Point { x: -longest_pass, y: -longest_pass }.tile(),
  Point { x: width - 1 + longest_pass, y: height - 1 + longest_pass }.tile(),
)

// The square, or the copy of one, that a place stands for. A diagonal gold line brushes the corners
// of squares that its shot doesn't roll over, so a place by it goes to the nearest one that it
// does.
pub fn point_meant(game: Game, spot: Spot) -> Point {
  // No part of the ball's square, or of a copy of it, is taken for another square.
  claim if game.position.gluing.fold(spot.point()) == game.position.ball() {
    result == spot.point()
  }

  (position, own) = (game.position, spot.point())
  if game.phase is not :kicking(_) or position.gluing.fold(own) == position.ball() { return own }

  shots = scoring_kicks(position).filter(shot => is_by_line(shot, spot))
  around = [own] + Direction.all.map(direction => own.toward(direction, 1))
  on_line = around.filter(point => shots.any(shot => shot.rolls_over(position.gluing.fold(point))))
  on_line.min_by(point => spot.distance_to(middle_of(point))) else own
}

// Any copy of the line will do, so it's laid over the true field from each field that it may cross.
fn is_by_line(shot: Pass, spot: Spot) -> Bool {
  gluing = shot.position.gluing
  (start, end) = (middle_of(shot.point_at(0)), middle_of(shot.point_at(shot.length)))
  here = fold_spot(gluing, spot)
  tiles_in_range.any(tile => {
    (from, to) = (fold_from(gluing, tile, start), fold_from(gluing, tile, end))
    here.distance_to_line(from, to) <= line_reach
  })
}
