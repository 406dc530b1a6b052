// The marks on the grass that help someone choose a move.
import ./commentary { forecast, shot_count }
import ./drawing/figures { Figure }
import ./drawing/plane { middle_of }
import ./drawing/trails { Lane, Trail }
import ./intent { Intent, shortest_runs }
import ./prospect { prospect_of }
import ./rules/field { Direction, Square, height, width }
import ./rules/game { Game }
import ./rules/pass { Pass, choices, kick, obstacle, pass_to, scoring_kicks }
import ./rules/position { Position, Run }
import ./rules/teams { Child }
import ./rules/threats { shots }

pub fn previewed(game: Game, preview: Intent?) -> Position {
  if preview is some(:run(run)) { game.position.after(run) } else { game.position }
}

// Shades every square on which a ball would be intercepted.
pub view Reach(position: Position) {
  for y in 0..height {
    for x in 0..width if obstacle(position, Square { x, y }) is some(:intercepted(_)) {
      <rect
        class="reach {position.defenders().name}"
        x="{x}.04"
        y="{y}.04"
        width="0.92"
        height="0.92"
        rx="0.16"
      />
    }
  }
}

// Rings the children who may run, and dots the squares that the picked one can get to.
pub view RunMarks(game: Game, picked: Child?, preview: Intent?) {
  position = game.position
  team = game.team_to_move() else return

  for child in team.children() if child != position.holder {
    spot = middle_of(position.square_of(child).point())
    <circle class="runner" class.picked={picked == child} transform={spot.translation()} r="0.54"/>
  }

  runner = picked else return

  for run in shortest_runs(position, runner) key (run.dx, run.dy) {
    can_take_pass = not game.is_last_turn() and pass_to(position.after(run), runner) is not none
    spot = middle_of(position.landing(run).point())
    <circle
      class="landing"
      class.open={can_take_pass}
      transform={spot.translation()}
      r={if can_take_pass { 0.22 } else { 0.09 }}
    />
  }

  if preview is some(:run(run)) {
    <g class="trial"><Figure child={run.child} spot={middle_of(position.landing(run).point())}/></g>
  }
}

// Shows where the ball could go, once the run that's being pointed at has been made.
pub view PassMarks(game: Game, preview: Intent?) {
  position = previewed(game, preview)

  if game.phase != :defending {
    for pass in choices(position) key pass.direction {
      <Lane pass={pass} standing={game.position}/>
    }
  }

  for i, pass in passes_to_trace(game, preview) key i { <Trail pass={pass}/> }
}

pub fn passes_to_trace(game: Game, preview: Intent?) -> List<Pass> {
  spec is_last_turn = game.kicks_left() == 1 and game.phase is :running | :kicking(_)

  // No shot is offered that the attack has no kick left to take.
  claim if is_last_turn {
    every pass in result {
      pass.ending != :scored or needs_one_kick(game, preview, pass)
    }
  }

  // Until a move is pointed at, the lines are the shots that the advice counts.
  claim if preview is none | some(:pick(_)) | some(:mistake(_)) { result == game.shots_on_offer() }

  // At the kick, the gold lines are all the kicks that would score, unless one of those is pointed
  // at. Whichever kick is pointed at is drawn, and no other that doesn't score.
  claim if game.phase is :kicking(_) and preview is some(:kick(direction)) {
    aimed = kick(game.position, direction)
    gold_lines(result)
        == (if aimed.ending == :scored { [aimed] } else { scoring_kicks(game.position) })
      and result.has(aimed)
      and every pass in result { pass == aimed or pass.ending == :scored }
  }

  // A defender sees the shots that their run would leave.
  claim if game.phase == :defending and preview is some(:run(run)) {
    result == shots(game.position.after(run))
  }

  // An attacker's run shows the kicks that would then score. Only if there are none does it show
  // the runner's own shots, and those need a pass to them and a kick to spare.
  claim if game.phase == :running and preview is some(:run(run)) {
    after = game.position.after(run)
    is_for_runner = scoring_kicks(after).is_empty()
      and pass_to(after, run.child) is not none
      and game.kicks_left() > 1
    gold_lines(result)
      == if is_for_runner { shots(after.held_by(run.child)) } else { scoring_kicks(after) }
  }

  position = game.position
  match preview {
    some(:kick(direction)) => aimed_lines(position, direction)
    some(:run(run)) if game.phase == :defending => shots(position.after(run))
    some(:run(run)) => attacking_lines(game, run)
    else => game.shots_on_offer()
  }
}

spec fn gold_lines(passes: [Pass]) -> [Pass] { passes.filter(pass => pass.ending == :scored) }

proof fn shots_are_gold(position: Position) {
  claim gold_lines(scoring_kicks(position)) == scoring_kicks(position)
  claim gold_lines(shots(position)) == shots(position)

  filter_all(shots(position), pass => pass.ending == :scored)
}

// The last count in a run's words is the number of gold lines. With no count, there are none.
pub proof fn words_count_the_gold_lines(game: Game, run: Run, words: Str) {
  require game.allows(:run(run)) and words == forecast(game, :run(run))

  spec count = gold_lines(passes_to_trace(game, :run(run))).size
  spec no_pass = "No pass can reach {run.child.label} here."
  claim words.ends_with(" {shot_count(count)}.")
    or (count == 0 and (words == no_pass or words.ends_with(" no shot. {no_pass}")))

  // Each kind of preview has its own sentence, and its own lines.
  spec after = game.position.after(run)
  shots_are_gold(after)
  if game.phase == :defending {
    prove count == shots(after).size
    prove words.ends_with(" {shot_count(count)}.")
  } else if not scoring_kicks(after).is_empty() or game.kicks_left() == 1 {
    prove count == scoring_kicks(after).size
    prove words.ends_with(" {shot_count(count)}.")
  } else if pass_to(after, run.child) is not none {
    prove count == shots(after.held_by(run.child)).size
    prove words.ends_with(" {shot_count(count)}.")
  } else {
    prove count == 0
    prove words == no_pass or words.ends_with(" no shot. {no_pass}")
  }
}

// Whether the child with the ball could take a shot in this turn. It may rely on a run only if none
// has been made or pointed at.
spec fn needs_one_kick(game: Game, preview: Intent?, shot: Pass) -> Bool {
  position = previewed(game, preview)
  if shot == kick(position, shot.direction) { return true }
  if shot.position != position or game.phase != :running or preview is some(:run(_)) {
    return false
  }

  any run in position.runs(position.attackers()) {
    kick(position.after(run), shot.direction).ending == :scored
  }
}

// A shot is shown alone. Any other kick is drawn over the shots that could be taken in its place.
fn aimed_lines(position: Position, direction: Direction) -> List<Pass> {
  pass = kick(position, direction)
  proof shots_are_gold(position)
  if pass.ending == :scored { [pass] } else { scoring_kicks(position) + [pass] }
}

fn attacking_lines(game: Game, run: Run) -> List<Pass> {
  after = game.position.after(run)
  proof shots_are_gold(after)
  proof shots_are_gold(after.held_by(run.child))
  match prospect_of(game, run) {
    :goal_at_once(kicks) => kicks
    :pass_to_runner(pass, runners_shots) => [pass] + runners_shots
    :no_pass => []

    // A pass that would only end the attack is still drawn.
    :no_kick_to_spare => if pass_to(after, run.child) is some(pass) { [pass] } else { [] }
  }
}
