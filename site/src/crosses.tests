// Where the cross at the end of a lost kick is seen. The children are drawn over it.
import test_tabs { BoundingBox, BrowserTab, css }
import ./drawing/plane { Spot, fold_spot }
import ./rules/field { Gluing, Point }
import ./rules/game { Game }
import ./rules/helpers { long_attack }
import ./rules/history { History }
import ./rules/pass { Pass, choices }
import ./rules/position { Position, Run }
import ./rules/teams { Team }
import ./steps { click_square, hover_square, open_match, start_with_friend }

with test_tabs

// Expects that no child or ball is at the middle of a cross, and returns where the crosses are.
fn clear_crosses(tab: BrowserTab, gluing: Gluing) -> List<Point> {
  plane = tab.bounding_box(css(".plane"))
  size = plane.width / 33.0
  origin = Spot { x: plane.x + 11.0 * size, y: plane.y + 7.0 * size }
  covers = tab.bounding_boxes(css(".head, .shirt, .shoes, .leather"))
  var points = List<Point>()
  for cross in tab.bounding_boxes(css(".lost .end-mark path")) {
    middle = Spot { x: cross.x + cross.width / 2.0, y: cross.y + cross.height / 2.0 }
    spot = (middle - origin) * (1.0 / size)
    points.push(spot.point())

    // A copy has no boxes of its own, so the cross is brought back to the true field.
    Spot { x, y } = origin + fold_spot(gluing, spot) * size
    core = BoundingBox { x: x - 4.0, y: y - 4.0, width: 8.0, height: 8.0 }
    expect not covers.any(cover => cover.overlaps(core))
  }

  points
}

test "a lane that stops on a copy of Ravi has a cross that he doesn't hide" {
  tab = start_with_friend("Cross-cap")
  expect clear_crosses(tab, :twisted_both).has(Point { x: -2, y: 0 })
}

// Searches random attacks for a stage of the kind that's wanted.
fn find_stage(gluing: Gluing, is_wanted: fn(Game) -> Bool) -> History {
  for seed in 0..1000 {
    attack = long_attack(gluing, seed)
    for size in 1..attack.moves.size {
      stage = History { ..attack, moves: attack.moves[..size] }
      if is_wanted(stage.game()) { return stage }
    }
  }

  panic("no attack has such a stage")
}

fn lost_kicks(position: Position) -> List<Pass> {
  choices(position).filter(pass => not pass.is_on_target())
}

fn kick_lost_on(game: Game, team: Team) -> Pass? {
  if game.phase is not :kicking(_) { return none }
  lost_kicks(game.position)
    .first_where(pass => game.position.child_on(pass.last_square())?.team == team)
}

test "no child of either team hides a cross, as a kick is offered, aimed or lost" {
  set_time_limit(120s)
  (gluing, team) = (each(Gluing.all), each(Team.all))
  saved = find_stage(gluing, game => kick_lost_on(game, team) is not none)
  pass = kick_lost_on(saved.game(), team) else panic("that stage has such a kick")
  lanes = lost_kicks(pass.position).size

  tab = open_match(saved)
  expect clear_crosses(tab, gluing).map(point => gluing.fold(point))
    == lost_kicks(pass.position).map(lost => lost.last_square())
  Point { x, y } = pass.point_at(1)
  hover_square(tab, x, y)
  expect clear_crosses(tab, gluing).size == lanes + 1
  click_square(tab, x, y)
  expect clear_crosses(tab, gluing) == [pass.last_square().point()]
}

// A run after which some kick would be lost on the square that the runner has left.
fn run_from_a_cross(game: Game) -> Run? {
  if game.phase != :running { return none }
  position = game.position
  position.runs(:red).first_where(run => {
    lost_kicks(position.after(run)).any(pass => pass.last_square() == position.square_of(run.child))
  })
}

test "a child whose run is only pointed at hides no cross on the square that they'd leave" {
  set_time_limit(120s)
  gluing = each(Gluing.all)
  saved = find_stage(gluing, game => run_from_a_cross(game) is not none)
  run = run_from_a_cross(saved.game()) else panic("that stage has such a run")
  after = saved.game().position.after(run)

  tab = open_match(saved)
  tab.click(run.child.label)
  hover_square(tab, after.square_of(run.child).x, after.square_of(run.child).y)
  expect clear_crosses(tab, gluing).map(point => gluing.fold(point))
    == lost_kicks(after).map(lost => lost.last_square())
}
