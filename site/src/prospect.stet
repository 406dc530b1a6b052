// What an attacker's run would lead to. The lines (chalk.stet) and the words (commentary.stet) that
// preview the run both go by this.
import ./rules/game { Game }
import ./rules/pass { Pass, pass_to, scoring_kicks }
import ./rules/position { Run }
import ./rules/threats { shots }

pub type Prospect =
  | goal_at_once(kicks: List<Pass>)
  | no_kick_to_spare  // Nothing would score, and a pass would end the attack.
  | pass_to_runner(pass: Pass, runners_shots: List<Pass>)
  | no_pass

pub fn prospect_of(game: Game, run: Run) -> Prospect {
  after = game.position.after(run)
  goals = scoring_kicks(after)
  if not goals.is_empty() { return :goal_at_once(goals) }
  if game.is_last_turn() { return :no_kick_to_spare }

  pass = pass_to(after, run.child) else return :no_pass
  :pass_to_runner(pass, shots(after.held_by(run.child)))
}
