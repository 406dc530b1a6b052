// What the page says about the match.
import ./intent { Intent, Mistake }
import ./prospect { prospect_of }
import ./rules/card { Result }
import ./rules/defense { is_safe_from_staying }
import ./rules/game { Game, Goal }
import ./rules/pass { Pass, kick, pass_to, scoring_kicks }
import ./rules/position { Position, Run, longest_run }
import ./rules/threats { shot_directions, shots }

pub fn headline(game: Game) -> Text {
  if game.result() is some(result) { return final_score(game, result) }

  match game.phase {
    :running => "{game.position.attackers().label}: move a child"
    :kicking(_) => "{game.position.attackers().label}: kick the ball"
    :defending => "{game.position.defenders().label}: place a defender"
    :attack_over => verdict(game.passes.last() else return "")
  }
}

fn final_score(game: Game, result: Result) -> Text {
  :won(team) = result else return "A {game.score(:red)}–{game.score(:blue)} draw"
  (goals, conceded) = (game.score(team), game.score(team.other()))
  "{team.label} win {goals}–{conceded}{if goals == conceded { ", on kicks" } else { "" }}!"
}

pub fn time_left(game: Game) -> Text {
  if game.is_over() { return "Full time" }
  if game.phase == :attack_over { return "Attack over" }
  "{game.kicks_left().with_noun("kick", "kicks")} left"
}

fn verdict(pass: Pass) -> Text {
  match pass.ending {
    :scored => "{pass.position.holder.label} scores!"
    :intercepted(defender) => "{defender.label} intercepts"
    :hit_coat => "It hit a coat"
    :ran_out => "Nobody there"
    :received(_) => "Out of kicks"
  }
}

pub fn advice(game: Game) -> Text {
  // The defenders are told of every shot, and of no decoy.
  spec count = shot_directions(game.position).size
  claim if game.phase == :defending {
    result.starts_with("{game.position.holder.label} has {shot_count(count)}")
  }

  // The attackers are told to stay put whenever that would score, and it's then allowed.
  spec to_stay =
    "{game.position.holder.label} can score from here. Stay put, and kick along a gold line."
  claim if game.phase == :running {
    (result == to_stay) == (game.allows(:stay_put) and not scoring_kicks(game.position).is_empty())
  }

  proof if game.phase == :running and game.cup is not none and game.passes.is_empty() {
    is_safe_from_staying(game.position)
  }

  holder = game.position.holder.label
  offered = game.shots_on_offer().size
  scores_from_here = not scoring_kicks(game.position).is_empty()
  match game.phase {
    :running if scores_from_here =>
      "{holder} can score from here. Stay put, and kick along a gold line."
    :running if offered > 0 =>
      "{holder} has a shot! First move a teammate, and leave the gold line clear."
    :kicking(_) if scores_from_here => "{holder} can score. Kick along a gold line."
    :running | :kicking(_) if game.is_last_turn() =>
      "This is the last kick, and {holder} has no shot as things stand."
    :running => "Pick a teammate of {holder}'s, and run to where a pass can find them."
    :kicking(_) => "Aim at a teammate, or at any copy of one."
    :defending if offered > 0 =>
      "{holder} has {shot_count(offered)}. Get a defender on or beside each gold line."
    :defending => "{holder} has no shot yet. Get ready for the next pass, or stand firm."
    :attack_over if game.is_over() => "Fetch your coats, or try another gluing."
    :attack_over => "It's the {game.next_attackers().label}' turn to attack."
  }
}

pub fn pages_plan(game: Game) -> Str {
  if game.phase == :defending {
    "The page is checking your shots, the long way round too."
  } else {
    "The page is attacking. You place a defender after each pass."
  }
}

pub fn tally(goal: Goal) -> Text {
  passes = goal.passes()
  kicks = passes.size.with_noun("kick", "kicks")
  seams = passes.sum(pass => pass.seams()).with_noun("seam", "seams")
  "{kicks}, {seams}, {passes.sum(pass => Int(pass.length))} squares"
}

// Says what would come of the move that's being pointed at.
pub fn forecast(game: Game, intent: Intent) -> Text {
  claim if game.phase == :defending and intent is :run(run) and game.allows(:run(run)) {
    result.ends_with(" {shot_count(shot_directions(game.position.after(run)).size)}.")
  }

  // An attacker whose run would give up the shot is told so first.
  claim if game.phase == :running
      and intent is :run(run)
      and game.allows(:run(run))
      and not shot_directions(game.position).is_empty()
      and scoring_kicks(game.position.after(run)).is_empty() {
    result.starts_with("With {run.child.label} here, {game.position.holder.label} has no shot.")
  }

  // With no goal at once, a pass to them and a kick to spare, they're told of their own shots.
  claim if game.phase == :running and intent is :run(run) and game.allows(:run(run)) {
    after = game.position.after(run)
    if scoring_kicks(after).is_empty()
        and pass_to(after, run.child) is not none
        and game.kicks_left() > 1 {
      result.ends_with(" {shot_count(shot_directions(after.held_by(run.child)).size)}.")
    }
  }

  position = game.position
  match intent {
    :pick(child) => "{child.label} can run up to {longest_run} steps."
    :run(run) if run.child.team == position.attackers() => attacking_forecast(game, run)
    :run(run) => holder_forecast(position, run, shots(position.after(run)).size)
    :kick(direction) => pass_forecast(kick(position, direction), game.is_last_turn())
    :mistake(mistake) => explanation(mistake)
  }
}

fn attacking_forecast(game: Game, run: Run) -> Text {
  (position, runner) = (game.position, run.child.label)
  about_runner = match prospect_of(game, run) {
    :goal_at_once(kicks) => return holder_forecast(position, run, kicks.size)
    :no_kick_to_spare => return holder_forecast(position, run, 0)
    :pass_to_runner(_, runners_shots) =>
      "{runner} can take a pass here, and would have {shot_count(runners_shots.size)}."
    :no_pass => "No pass can reach {runner} here."
  }

  gives_up_shot = not shots(position).is_empty()
  if gives_up_shot { "{holder_forecast(position, run, 0)} {about_runner}" } else { about_runner }
}

fn holder_forecast(position: Position, run: Run, count: Int) -> Text {
  "With {run.child.label} here, {position.holder.label} has {shot_count(count)}."
}

pub fn shot_count(count: Int) -> Text {
  if count == 0 { "no shot" } else { count.with_noun("shot", "shots") }
}

fn pass_forecast(pass: Pass, is_last: Bool) -> Text {
  route = if pass.seams() == 0 {
    ""
  } else {
    " crosses {pass.seams().with_noun("seam", "seams")} and"
  }

  ending = match pass.ending {
    :received(child) if child == pass.position.holder => "comes back to {child.label}"
    :received(child) => "reaches {child.label}"
    :intercepted(child) => "is intercepted by {child.label}"
    :scored => "goes between the coats"
    :hit_coat => "hits a coat"
    :ran_out => "reaches nobody"
  }

  warning = if is_last and pass.ending is :received(_) { ", which ends the attack" } else { "" }
  "This kick{route} {ending}{warning}."
}

fn explanation(mistake: Mistake) -> Text {
  match mistake {
    :picked_holder(child) => "{child.label} has the ball, and can't run with it."
    :wrong_team(child) => "{child.label} is on the other team."
    :nobody_picked => "Pick a child first."
    :in_box => "No goal-hanging! Nobody may stand in the box."
    :too_far(child) => "That's too far for {child.label}."
    :aimed_at_holder(child) => "{child.label} has the ball. Choose where to kick it."
  }
}
