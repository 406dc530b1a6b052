import random
import ./cup { CupNumber }
import ./defense { has_shot }
import ./field { Direction, Gluing, Square }
import ./game { Game, Move }
import ./history { History }
import ./pass { choices, kick }
import ./position { Position }
import ./teams { Team }

pub fn at(x: Int, y: Int) -> Square { Square { x, y } }

// Fern has the ball. The Reds are Fern, Gus and Jo, and the Blues are Lina, Pip and Ravi.
pub fn arrange(gluing: Gluing, reds: [Square; 3], blues: [Square; 3]) -> Position {
  squares = [reds[0], reds[1], reds[2], blues[0], blues[1], blues[2]]
  Position.arranged(gluing, :fern, squares) else panic("the children can't stand there")
}

pub fn played(game: Game, move: Move) -> Game {
  var next = copy game
  next.play(move)
  next
}

// Fern has the ball, and one of her teammates has just run.
pub fn ready_to_kick(position: Position) -> Game {
  var game = Game.starting_at(position.held_by(:fern))
  game.play(:run(game.position.runs(:red)[0]))
  game
}

// The runs and kicks that keep the ball with the attackers.
pub fn safe_moves(game: Game) -> List<Move> {
  if game.phase is :kicking(_) {
    return choices(game.position)
      .filter(pass => pass.ending is :received(_))
      .map(pass => Move.kick(pass.direction))
  }

  team = game.team_to_move() else panic("the attackers lost the ball")
  game.position.runs(team).map(run => Move.run(run))
}

// Plays the first attack of a First to 3 by moves that are drawn from `options`, and starts again
// whenever there are none.
pub fn play_at_random(
  gluing: Gluing,
  seed: Int,
  options: fn(Game) -> List<Move>,
  is_done: fn(Game) -> Bool,
) -> History {
  var rng = random.new(seed), history = History { gluing, skill: none }
  loop {
    game = history.game()
    if is_done(game) { return history }
    moves = options(game)
    if moves.is_empty() {
      history.moves.clear()
    } else {
      history.moves.push(moves[rng.below(moves.size)])
    }
  }
}

// The moves of an attack that uses all four kicks.
pub fn long_attack(gluing: Gluing, seed: Int) -> History {
  play_at_random(gluing, seed, safe_moves, game => game.phase == :attack_over)
}

// A slow model of a cup's three conditions, which just plays every run and kick.
pub type Verdict = has_shot | has_no_chance | can_be_forced | fair

pub fn verdict_by_playing(start: Position) -> Verdict { verdict_of(start, scores_by_playing) }

pub fn verdict_of(start: Position, scores_next: fn(Position) -> Bool) -> Verdict {
  if scores_next(start) { return :has_shot }
  var verdict = Verdict.has_no_chance
  for run in start.runs(start.attackers()) {
    for direction in Direction.all {
      :received(receiver) = kick(start.after(run), direction).ending else continue
      next = start.after(run).held_by(receiver)
      if not scores_next(next) { continue }
      if next.runs(next.defenders()).all(answer => scores_next(next.after(answer))) {
        return :can_be_forced
      }

      verdict = :fair
    }
  }

  verdict
}

fn scores_by_playing(position: Position) -> Bool {
  position.runs(position.attackers())
    .any(run => choices(position.after(run)).any(pass => pass.ending == :scored))
}

pub const attackers_in_a_cup: List<Team> = [:red, :blue, :blue, :red, :red, :blue, :blue, :red]

// This stands for a failed attack, in a list of each attack's kicks.
pub const miss = 0

// A cup between friends, up to the end of the last attack that's listed.
pub fn cup_after(gluing: Gluing, number: CupNumber, attacks: [Int]) -> History {
  var history = History { gluing, skill: none, cup: number }, game = history.game()
  for i, kicks in attacks {
    if i > 0 {
      history.moves.push(:play_on)
      game.play(:play_on)
    }

    moves = find_attack(game, kicks) else panic("there's no such attack")
    for move in moves { game.play(move) }
    history.moves.extend(moves)
  }

  history
}

// Searches for moves that score with just so many kicks, or that lose the ball for a miss. The
// defenders stand firm.
fn find_attack(game: Game, kicks: Int) -> List<Move>? {
  if kicks == 1 and not has_shot(game.position) { return none }
  for run in game.position.runs(game.position.attackers()) {
    for pass in choices(game.position.after(run)) {
      turn: List<Move> = [:run(run), :kick(pass.direction)]
      if kicks == miss and not pass.is_on_target() { return turn }
      if kicks == 1 and pass.ending == :scored { return turn }
      if kicks > 1 and pass.ending is :received(_) {
        next = played(played(played(game, turn[0]), turn[1]), :stand_firm)
        if find_attack(next, kicks - 1) is some(rest) { return turn + [Move.stand_firm] + rest }
      }
    }
  }

  none
}
