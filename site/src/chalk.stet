// The marks on the grass that help someone choose a move.
import ./drawing/figures { Figure }
import ./drawing/plane { middle_of }
import ./drawing/trails { Lane, Trail }
import ./intent { Intent, shortest_runs }
import ./rules/field { Square, height, width }
import ./rules/game { Game }
import ./rules/pass { Pass, choices, kick, obstacle, pass_to }
import ./rules/position { Position }
import ./rules/teams { Child }

// Shades every square on which a ball would be intercepted.
pub view Reach(position: Position) {
  for y in 0..height {
    for x in 0..width if obstacle(position, Square { x, y }) is some(:intercepted(_)) {
      <rect
        class="reach {position.defenders().name}"
        x="{x}.04"
        y="{y}.04"
        width="0.92"
        height="0.92"
        rx="0.16"
      />
    }
  }
}

// Rings the children who may run, and dots the squares that the picked one can get to.
pub view RunMarks(game: Game, picked: Child?, preview: Intent?) {
  position = game.position
  team = game.team_to_move() else return

  for child in team.children() if child != position.holder {
    spot = middle_of(position.square_of(child).point())
    <circle class="runner" class.picked={picked == child} transform={spot.translation()} r="0.54"/>
  }

  runner = picked else return

  for run in shortest_runs(position, runner) key (run.dx, run.dy) {
    is_open = pass_to(position.after(run), runner) is not none
    spot = middle_of(position.landing(run).point())
    <circle
      class="landing"
      class.open={is_open}
      transform={spot.translation()}
      r={if is_open { 0.22 } else { 0.09 }}
    />
  }

  if preview is some(:run(run)) {
    <g class="trial"><Figure child={run.child} spot={middle_of(position.landing(run).point())}/></g>
  }
}

// Shows where the ball could go, once the run that's being pointed at has been made.
pub view PassMarks(game: Game, preview: Intent?) {
  position = if preview is some(:run(run)) { game.position.after(run) } else { game.position }

  if game.phase != :defending {
    for pass in choices(position) key pass.direction { <Lane pass={pass}/> }
  }

  for i, pass in passes_to_trace(position, preview) key i { <Trail pass={pass}/> }
}

// That's the kick being aimed, or else any shots, or else a pass to the runner and their own shots.
fn passes_to_trace(position: Position, preview: Intent?) -> List<Pass> {
  if preview is some(:kick(direction)) { return [kick(position, direction)] }
  var passes = scoring(position)
  if passes.is_empty()
      and preview is some(:run(run))
      and pass_to(position, run.child) is some(pass) {
    passes.push(pass)
    passes.append(scoring(position.held_by(run.child)))
  }

  passes
}

fn scoring(position: Position) -> List<Pass> {
  choices(position).filter(pass => pass.ending == :scored)
}
