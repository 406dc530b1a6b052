// A match: whose turn it is, what they may do, and the score.
import json { Json }
import ./field { Direction, Gluing }
import ./line_up
import ./pass { Pass, are_linked, is_picked_up, kick, scoring_kicks }
import ./position { Position, Run }
import ./teams { Child, Team }
import ./threats { open_shots }

pub const kicks_per_attack = 4
pub const goals_to_win = 3

// In their turn the attackers run and then kick. The defenders place one child before the next.
pub type Phase = running | kicking(before_run: Position) | defending | attack_over

pub type Move = run(Run) | take_back | kick(Direction) | stand_firm | play_on
pub Move is Json

pub type Goal { pub readonly build_up: List<Pass>, pub readonly shot: Pass }
  claim @shot.ending == :scored and are_linked(@build_up + [@shot])

pub fn Goal.scorer(self) -> Child { @shot.position.holder }

pub fn Goal.passes(self) -> List<Pass> {
  claim are_linked(result) and result == @build_up + [@shot]

  @build_up + [@shot]
}

pub type Game {
  pub readonly position: Position,
  pub readonly phase: Phase = :running,
  pub readonly attack: Int = 0,
  pub readonly passes: List<Pass> = [],  // These are the passes of the current attack.
  pub readonly goals: List<Goal> = [],
}
  claim @passes.size <= kicks_per_attack
  claim @passes.size < kicks_per_attack or @phase == :attack_over

  // The teams attack by turns, and the Reds go first.
  claim @attack >= 0 and (@position.holder.team == :red) == (@attack % 2 == 0)
  claim if @phase is :kicking(before_run) {
    before_run.gluing == @position.gluing
      and before_run.holder == @position.holder
      and before_run.ball() == @position.ball()
  }

  // Within an attack, the ball only moves by being kicked.
  claim are_linked(@passes)
  claim if @phase != :attack_over and @passes.last() is some(pass) { is_picked_up(pass, @position) }

  // Play stops as soon as a team has its third goal.
  claim every team: Team {
    goals_for(@goals, team) < goals_to_win or @phase == :attack_over
  }
  claim every team: Team { goals_for(@goals, team) <= goals_to_win }
  claim goals_for(@goals, :red) < goals_to_win or goals_for(@goals, :blue) < goals_to_win

spec fn goals_for(goals: [Goal], team: Team) -> Int {
  goals.count(goal => goal.shot.position.holder.team == team)
}

pub fn Game.new(gluing: Gluing) -> Game {
  claim result.position.gluing == gluing and result.phase == :running and result.attack == 0
  claim result.passes.is_empty() and result.goals.is_empty()

  Game.starting_at(line_up.for_attack(gluing, 0))
}

pub fn Game.starting_at(position: Position) -> Game {
  require position.attackers() == :red

  Game { position }
}

pub fn Game.score(self, team: Team) -> Int {
  claim result == goals_for(@goals, team)

  @goals.count(goal => goal.scorer().team == team)
}

pub fn Game.winner(self) -> Team? {
  claim every team: Team {
    (result == team) == (goals_for(@goals, team) == goals_to_win)
  }

  Team.all.first_where(team => @score(team) >= goals_to_win)
}

pub fn Game.kicks_left(self) -> Int { kicks_per_attack - @passes.size }

// Whether the attackers are to move, and won't have another turn in this attack.
pub fn Game.is_last_turn(self) -> Bool { @kicks_left() == 1 and @phase is :running | :kicking(_) }

// The shots that the child with the ball has, as things stand.
pub fn Game.shots_on_offer(self) -> List<Pass> {
  claim if @phase is :kicking(_) {
    result == scoring_kicks(@position)
  } else {
    result == open_shots(@position)
  }

  if @phase is :kicking(_) { scoring_kicks(@position) } else { open_shots(@position) }
}

// Before the attackers' run, no shot is left out that it could make good.
pub proof fn offers_every_shot(game: Game, run: Run, direction: Direction) {
  require game.phase == :running and game.allows(:run(run))

  spec shot = kick(game.position.after(run), direction)

  require shot.ending == :scored

  claim game.shots_on_offer().has(Pass { ..shot, position: game.position })

  threats.no_shot_is_missed(game.position, run, direction)
  prove open_shots(game.position).has(Pass { ..shot, position: game.position })
}

pub fn Game.team_to_move(self) -> Team? {
  claim (result is none) == (@phase == :attack_over)
  claim if result is some(team) { (team != @position.holder.team) == (@phase == :defending) }

  match @phase {
    :running | :kicking(_) => @position.attackers()
    :defending => @position.defenders()
    :attack_over => none
  }
}

pub fn Game.allows(self, move: Move) -> Bool {
  // This says the same by phase, so that nothing can be done out of turn.
  spec with_ball = @position.holder.team
  claim result == match @phase {
    :running => move is :run(run) and run.child.team == with_ball and @position.allows(run)
    :kicking(_) => move is :kick(_) | :take_back
    :defending => move == :stand_firm
      or (move is :run(run) and run.child.team != with_ball and @position.allows(run))
    :attack_over => move == :play_on and every team: Team { goals_for(@goals, team) < goals_to_win }
  }

  match move {
    :run(run) => {
      is_time_to_run = @phase == :running or @phase == :defending
      is_time_to_run and @team_to_move() == run.child.team and @position.allows(run)
    }
    :take_back | :kick(_) => @phase is :kicking(_)
    :stand_firm => @phase == :defending
    :play_on => @phase == :attack_over and @winner() is none
  }
}

// A move that isn't allowed changes nothing.
pub fn Game.play(edit self, move: Move) {
  claim if not old @allows(move) { identical(self, old self) }

  // A goal is counted just when a kick goes between the coats.
  spec scores = old @allows(move)
    and move is :kick(direction)
    and kick(old @position, direction).ending == :scored
  claim @goals.size == old @goals.size + (if scores { 1 } else { 0 })

  // It's the kicker's team that gets it.
  claim every team: Team {
    goals_for(@goals, team)
      == goals_for(old @goals, team)
        + (if scores and team == old @position.holder.team { 1 } else { 0 })
  }

  claim @position.gluing == old @position.gluing
  claim if old @allows(move) { leads_to(old self, move, self) }

  if not @allows(move) { return }
  match move {
    :run(run) => {
      @phase = if @phase == :running { :kicking(@position) } else { :running }
      @position = @position.after(run)
    }
    :take_back => {
      if @phase is :kicking(before_run) { @position = before_run }
      @phase = :running
    }
    :kick(direction) => @make_kick(direction)
    :stand_firm => @phase = :running
    :play_on => @start_next_attack()
  }
}

// The order of play: what each move that's allowed does, and that it does nothing else.
spec fn leads_to(game: Game, move: Move, next: Game) -> Bool {
  is_same_attack = next.attack == game.attack
  is_unkicked = is_same_attack and next.passes == game.passes and next.goals == game.goals
  match move {
    :run(run) => {
      phase = if run.child.team == game.position.holder.team {
        Phase.kicking(game.position)
      } else {
        Phase.running
      }

      is_unkicked and next.phase == phase and next.position == game.position.after(run)
    }
    :take_back => is_unkicked and next.phase == :running and game.phase == :kicking(next.position)
    :stand_firm => is_unkicked and next.phase == :running and next.position == game.position
    :kick(direction) => is_same_attack and follows_kick(game, kick(game.position, direction), next)
    :play_on => next.attack == game.attack + 1
      and next.position == line_up.for_attack(game.position.gluing, next.attack)
      and next.position.holder.team != game.position.holder.team
      and next.phase == :running
      and next.passes.is_empty()
      and next.goals == game.goals
  }
}

spec fn follows_kick(game: Game, pass: Pass, next: Game) -> Bool {
  goals = if pass.ending == :scored {
    game.goals + [Goal { build_up: game.passes, shot: pass }]
  } else {
    game.goals
  }

  if next.passes != game.passes + [pass] or next.goals != goals { return false }
  if pass.ending is :received(teammate) and game.kicks_left() > 1 {
    next.phase == :defending and next.position == game.position.held_by(teammate)
  } else {
    next.phase == :attack_over and next.position == game.position
  }
}

fn Game.make_kick(edit self, direction: Direction) {
  require @phase is :kicking(_)

  pass = kick(@position, direction)
  if pass.ending == :scored { @goals.push(Goal { build_up: @passes, shot: pass }) }
  @passes.push(pass)
  if pass.ending is :received(teammate) and @passes.size < kicks_per_attack {
    @position = @position.held_by(teammate)
    @phase = :defending
  } else {
    @phase = :attack_over
  }
}

fn Game.start_next_attack(edit self) {
  proved require @winner() is none

  @attack += 1
  @position = line_up.for_attack(@position.gluing, @attack)
  @passes = []
  @phase = :running
}
