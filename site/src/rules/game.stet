// A match: whose turn it is, what they may do, and the score.
import json { Json }
import ./field { Direction, Gluing }
import ./line_up
import ./pass { Pass, kick, scoring_kicks }
import ./position { Position, Run }
import ./teams { Child, Team }
import ./threats { can_be_taken, open_shots }

pub const kicks_per_attack = 4
pub const goals_to_win = 3

// In their turn the attackers run and then kick. The defenders place one child before the next.
pub type Phase = running | kicking(before_run: Position) | defending | attack_over

pub type Move = run(Run) | take_back | kick(Direction) | stand_firm | play_on
pub Move is Json

pub data Goal { build_up: List<Pass>, shot: Pass }

pub fn Goal.scorer(self) -> Child { @shot.position.holder }
pub fn Goal.passes(self) -> List<Pass> { @build_up + [@shot] }

pub type Game {
  pub readonly position: Position,
  pub readonly phase: Phase = :running,
  pub readonly attack: Int = 0,
  pub readonly passes: List<Pass> = [],  // These are the passes of the current attack.
  pub readonly goals: List<Goal> = [],
}
  claim @passes.size <= kicks_per_attack
  claim @passes.size < kicks_per_attack or @phase == :attack_over

pub fn Game.new(gluing: Gluing) -> Game { Game.starting_at(line_up.for_attack(gluing, 0)) }
pub fn Game.starting_at(position: Position) -> Game { Game { position } }

pub fn Game.score(self, team: Team) -> Int { @goals.count(goal => goal.scorer().team == team) }
pub fn Game.winner(self) -> Team? { Team.all.first_where(team => @score(team) >= goals_to_win) }
pub fn Game.kicks_left(self) -> Int { kicks_per_attack - @passes.size }

// Whether the attackers are to move, and won't have another turn in this attack.
pub fn Game.is_last_turn(self) -> Bool { @kicks_left() == 1 and @phase is :running | :kicking(_) }

// The shots that the child with the ball has, as things stand.
pub fn Game.shots_on_offer(self) -> List<Pass> {
  claim if @phase is :kicking(_) {
    result == scoring_kicks(@position)
  } else if @phase != :running or @kicks_left() > 1 {
    result == open_shots(@position)
  }

  if @phase is :kicking(_) { return scoring_kicks(@position) }
  if not @is_last_turn() { return open_shots(@position) }
  open_shots(@position).filter(shot => can_be_taken(@position, shot.direction))
}

// Before the attackers' run, no shot is left out that it could make good.
pub proof fn offers_every_shot(game: Game, run: Run, direction: Direction) {
  require game.phase == :running and game.allows(:run(run))

  spec shot = kick(game.position.after(run), direction)

  require shot.ending == :scored

  claim game.shots_on_offer().has(Pass { ..shot, position: game.position })

  threats.no_shot_is_missed(game.position, run, direction)
  prove open_shots(game.position).has(Pass { ..shot, position: game.position })
  prove game.position.runs(game.position.attackers()).has(run)
}

pub fn Game.team_to_move(self) -> Team? {
  match @phase {
    :running | :kicking(_) => @position.attackers()
    :defending => @position.defenders()
    :attack_over => none
  }
}

pub fn Game.allows(self, move: Move) -> Bool {
  match move {
    :run(run) => {
      is_time_to_run = @phase == :running or @phase == :defending
      is_time_to_run and @team_to_move() == run.child.team and @position.allows(run)
    }
    :take_back | :kick(_) => @phase is :kicking(_)
    :stand_firm => @phase == :defending
    :play_on => @phase == :attack_over and @winner() is none
  }
}

// A move that isn't allowed changes nothing.
pub fn Game.play(edit self, move: Move) {
  claim if not old @allows(move) { identical(self, old self) }

  // A goal is counted just when a kick goes between the coats.
  spec scores = old @allows(move)
    and move is :kick(direction)
    and kick(old @position, direction).ending == :scored
  claim @goals.size == old @goals.size + (if scores { 1 } else { 0 })

  if not @allows(move) { return }
  match move {
    :run(run) => {
      @phase = if @phase == :running { :kicking(@position) } else { :running }
      @position = @position.after(run)
    }
    :take_back => {
      if @phase is :kicking(before_run) { @position = before_run }
      @phase = :running
    }
    :kick(direction) => @finish_pass(kick(@position, direction))
    :stand_firm => @phase = :running
    :play_on => @start_next_attack()
  }
}

fn Game.finish_pass(edit self, pass: Pass) {
  require @phase is :kicking(_)

  if pass.ending == :scored { @goals.push(Goal { build_up: @passes, shot: pass }) }
  @passes.push(pass)
  if pass.ending is :received(teammate) and @passes.size < kicks_per_attack {
    @position = @position.held_by(teammate)
    @phase = :defending
  } else {
    @phase = :attack_over
  }
}

fn Game.start_next_attack(edit self) {
  @attack += 1
  @position = line_up.for_attack(@position.gluing, @attack)
  @passes = []
  @phase = :running
}
