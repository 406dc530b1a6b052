// A match: whose turn it is, what they may do, and the score. This file follows a turn from its run
// to its kick, and then on to the next attack. What each kind of match adds is in game/.
import json { Json }
import ./card { Card, Result }
import ./cup { CupNumber, Round, rounds_per_cup, start_of }
import ./defense { is_safe }
import ./fairness { has_a_save, is_fair, is_fair_without_a_run, leaves_a_save }
import ./field { Direction, Gluing }
import ./line_up
import ./pass { Pass, are_linked, is_picked_up, kick, scoring_kicks }
import ./position { Position, Run }
import ./teams { Child, Team }
import ./threats { shots }

part game/first_to_three, game/cup_match, game/offers, game/order_of_play

pub const kicks_per_attack = 4

// In their turn the attackers run or stay put, and then kick. The defenders place one child before
// the next.
pub type Phase = running | kicking(before_run: Position) | defending | attack_over

pub type Move = run(Run) | take_back | kick(Direction) | stand_firm | play_on | stay_put
pub Move is Json

pub type Goal { pub readonly build_up: List<Pass>, pub readonly shot: Pass }
  claim @shot.ending == :scored and are_linked(@build_up + [@shot])

pub fn Goal.scorer(self) -> Child { @shot.position.holder }

pub fn Goal.passes(self) -> List<Pass> {
  claim are_linked(result) and result == @build_up + [@shot]

  @build_up + [@shot]
}

pub type Game {
  pub readonly position: Position,
  pub readonly phase: Phase = :running,
  pub readonly attack: Int = 0,
  pub readonly passes: List<Pass> = [],  // These are the passes of the current attack.
  pub readonly goals: List<Goal> = [],
  pub readonly cup: CupNumber? = none,  // This is none in a First to 3.
  pub readonly card: Card = Card(),     // Only a cup fills this in.
}
  claim @attack >= 0
  claim @passes.size <= kicks_per_attack
  claim @passes.size < kicks_per_attack or @phase == :attack_over

  // The run before a kick doesn't move the ball.
  claim if @phase is :kicking(before_run) {
    before_run.gluing == @position.gluing
      and before_run.holder == @position.holder
      and before_run.ball() == @position.ball()
  }

  // Within an attack, the ball only moves by being kicked.
  claim are_linked(@passes)
  claim if @phase != :attack_over and @passes.last() is some(pass) { is_picked_up(pass, @position) }

  // Each kind of match adds rules of its own.
  claim if @cup is none { keeps_to_first_to_three(self) } else { keeps_to_cup(self) }

pub fn Game.new(gluing: Gluing, cup: CupNumber? = none) -> Game {
  claim result.position.gluing == gluing and result.phase == :running and result.attack == 0
  claim result.passes.is_empty() and result.goals.is_empty()
  claim result.cup == cup and is_lined_up(result)

  Game { position: starting_position(gluing, cup, 0, :red), cup }
}

pub fn Game.starting_at(position: Position) -> Game {
  require position.attackers() == :red

  Game { position }
}

pub fn Game.team_to_move(self) -> Team? {
  claim (result is none) == (@phase == :attack_over)
  claim if result is some(team) { (team != @position.holder.team) == (@phase == :defending) }

  match @phase {
    :running | :kicking(_) => @position.attackers()
    :defending => @position.defenders()
    :attack_over => none
  }
}

pub fn Game.kicks_left(self) -> Int { kicks_per_attack - @passes.size }

// Whether the attackers are to move, and won't have another turn in this attack.
pub fn Game.is_last_turn(self) -> Bool { @kicks_left() == 1 and @phase is :running | :kicking(_) }

// Whether the attackers are to kick without having run. A run never ends where it began.
pub fn Game.has_stayed_put(self) -> Bool { @phase == :kicking(@position) }

pub fn Game.allows(self, move: Move) -> Bool {
  // This says the same by phase, so that nothing can be done out of turn.
  spec with_ball = @position.holder.team
  claim result == match @phase {
    :running if move == :stay_put => @cup is none or @passes.size > 0 or leaves_a_save(@position)
    :running => move is :run(run) and run.child.team == with_ball and @position.allows(run)
    :kicking(_) => move is :kick(_) | :take_back
    :defending => move == :stand_firm
      or (move is :run(run) and run.child.team != with_ball and @position.allows(run))
    :attack_over if @cup is not none => move == :play_on and @card.result() is none
    :attack_over => move == :play_on and every team: Team { goals_for(@goals, team) < goals_to_win }
  }

  match move {
    :run(run) => {
      is_time_to_run = @phase == :running or @phase == :defending
      is_time_to_run and @team_to_move() == run.child.team and @position.allows(run)
    }
    :stay_put => @phase == :running and not @needs_a_run()
    :take_back | :kick(_) => @phase is :kicking(_)
    :stand_firm => @phase == :defending
    :play_on => @phase == :attack_over and not @is_over()
  }
}

// A move that isn't allowed changes nothing.
pub fn Game.play(edit self, move: Move) {
  claim if not old @allows(move) { identical(self, old self) }

  // A goal is counted just when a kick goes between the coats.
  spec scores = old @allows(move)
    and move is :kick(direction)
    and kick(old @position, direction).ending == :scored
  claim @goals.size == old @goals.size + (if scores { 1 } else { 0 })

  // It's the kicker's team that gets it.
  claim every team: Team {
    goals_for(@goals, team)
      == goals_for(old @goals, team)
        + (if scores and team == old @position.holder.team { 1 } else { 0 })
  }

  claim @position.gluing == old @position.gluing and @cup == old @cup
  claim if old @allows(move) { leads_to(old self, move, self) }

  if not @allows(move) { return }
  match move {
    :run(run) => {
      @phase = if @phase == :running { :kicking(@position) } else { :running }
      @position = @position.after(run)
    }
    :stay_put => {
      proof if @cup is not none and @passes.is_empty() { defense.is_safe_from_staying(@position) }
      @phase = :kicking(@position)
    }
    :take_back => {
      if @phase is :kicking(before_run) { @position = before_run }
      @phase = :running
    }
    :kick(direction) => @make_kick(direction)
    :stand_firm => @phase = :running
    :play_on => @start_next_attack()
  }
}

fn Game.make_kick(edit self, direction: Direction) {
  require @phase is :kicking(_)

  pass = kick(@position, direction)
  if pass.ending == :scored { @goals.push(Goal { build_up: @passes, shot: pass }) }
  @passes.push(pass)
  if pass.ending is :received(teammate) and @passes.size < kicks_per_attack {
    @position = @position.held_by(teammate)
    @phase = :defending
  } else {
    @phase = :attack_over
    if @cup is not none {
      @card.add(
        @position.attackers(),
        if pass.ending == :scored { :goal(@passes.size) } else { :failed },
      )
    }
  }
}

fn Game.start_next_attack(edit self) {
  proved require @phase == :attack_over and not @is_over()

  attackers = @next_attackers()
  @attack += 1
  @position = starting_position(@position.gluing, @cup, @attack, attackers)
  @passes = []
  @phase = :running
}

// In a cup, whoever ends one round starts the next.
pub fn Game.next_attackers(self) -> Team {
  if @cup is not none and @attack % 2 == 1 { @position.attackers() } else { @position.defenders() }
}

// How everyone stands as an attack starts. Attacks are numbered from 0.
fn starting_position(gluing: Gluing, cup: CupNumber?, attack: Int, attackers: Team) -> Position {
  match cup {
    some(number) => start_of(gluing, number, attack / 2, attackers)
    none => line_up.for_attack(gluing, attack)
  }
}

pub fn Game.score(self, team: Team) -> Int {
  claim result == goals_for(@goals, team)

  @goals.count(goal => goal.scorer().team == team)
}

spec fn goals_for(goals: [Goal], team: Team) -> Int {
  goals.count(goal => goal.shot.position.holder.team == team)
}

// Returns none until the match is over.
pub fn Game.result(self) -> Result? {
  claim if @cup is not none { result == @card.result() } else { result != :drawn }
  claim every team: Team {
    if @cup is none {
      (result == :won(team)) == (goals_for(@goals, team) == goals_to_win)
    }
  }

  if @cup is none { @first_to_three_result() } else { @card.result() }
}

pub fn Game.is_over(self) -> Bool { @result() is not none }
