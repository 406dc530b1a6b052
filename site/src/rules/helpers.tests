import random
import ./field { Direction, Gluing, Square }
import ./game { Game, Move }
import ./history { History }
import ./pass { choices, kick }
import ./position { Position }
import ./teams { Team }

pub fn at(x: Int, y: Int) -> Square { Square { x, y } }

// Fern has the ball. The Reds are Fern, Gus and Jo, and the Blues are Lina, Pip and Ravi.
pub fn arrange(gluing: Gluing, reds: [Square; 3], blues: [Square; 3]) -> Position {
  squares = [reds[0], reds[1], reds[2], blues[0], blues[1], blues[2]]
  Position.arranged(gluing, :fern, squares) else panic("the children can't stand there")
}

pub fn played(game: Game, move: Move) -> Game {
  var next = copy game
  next.play(move)
  next
}

// The runs and kicks that keep the ball with the attackers.
pub fn safe_moves(game: Game) -> List<Move> {
  if game.phase is :kicking(_) {
    return choices(game.position)
      .filter(pass => pass.ending is :received(_))
      .map(pass => Move.kick(pass.direction))
  }

  team = game.team_to_move() else panic("the attackers lost the ball")
  game.position.runs(team).map(run => Move.run(run))
}

// The moves of an attack that uses all four kicks.
pub fn long_attack(gluing: Gluing, seed: Int) -> History {
  var rng = random.new(seed), history = History { gluing, skill: none }
  while history.game().phase != :attack_over {
    moves = safe_moves(history.game())
    if moves.is_empty() {
      history.moves.clear()
    } else {
      history.moves.push(moves[rng.below(moves.size)])
    }
  }

  history
}

// A slow model of a cup's three conditions, which just plays every run and kick.
pub type Verdict = has_shot | has_no_chance | can_be_forced | fair

pub fn verdict_by_playing(start: Position) -> Verdict { verdict_of(start, scores_by_playing) }

pub fn verdict_of(start: Position, scores_next: fn(Position) -> Bool) -> Verdict {
  if scores_next(start) { return :has_shot }
  var verdict = Verdict.has_no_chance
  for run in start.runs(start.attackers()) {
    for direction in Direction.all {
      :received(receiver) = kick(start.after(run), direction).ending else continue
      next = start.after(run).held_by(receiver)
      if not scores_next(next) { continue }
      if next.runs(next.defenders()).all(answer => scores_next(next.after(answer))) {
        return :can_be_forced
      }

      verdict = :fair
    }
  }

  verdict
}

fn scores_by_playing(position: Position) -> Bool {
  position.runs(position.attackers())
    .any(run => choices(position.after(run)).any(pass => pass.ending == :scored))
}

pub const attackers_in_a_cup: List<Team> = [:red, :blue, :blue, :red, :red, :blue, :blue, :red]
