import ./field { Gluing }
import ./helpers { arrange, at }
import ./line_up

// A slow model of the three conditions, which just plays every run and kick.
pub type Verdict = has_shot | has_no_chance | can_be_forced | fair

pub fn verdict_by_playing(start: Position) -> Verdict {
  if scores_next(start) { return :has_shot }
  var verdict = Verdict.has_no_chance
  for run in start.runs(start.attackers()) {
    for direction in Direction.all {
      :received(receiver) = kick(start.after(run), direction).ending else continue
      next = start.after(run).held_by(receiver)
      if not scores_next(next) { continue }
      if next.runs(next.defenders()).all(answer => scores_next(next.after(answer))) {
        return :can_be_forced
      }

      verdict = :fair
    }
  }

  verdict
}

fn scores_next(position: Position) -> Bool {
  position.runs(position.attackers())
    .any(run => choices(position.after(run)).any(pass => pass.ending == :scored))
}

test "the first line-up of a First to 3 is fair on the Cross-cap, but not on the Doughnut" {
  (gluing, verdict) =
    each((Gluing.twisted_both, Verdict.fair), (Gluing.plain, Verdict.can_be_forced))
  start = line_up.for_attack(gluing, each(0, 1))
  expect verdict_by_playing(start) == verdict and is_a_contest(start) == (verdict == :fair)
}

test "a line-up with a shot isn't fair" {
  start = arrange(:plain, [at(1, 2), at(1, 5), at(9, 0)], [at(4, 3), at(8, 3), at(4, 5)])
  expect verdict_by_playing(start) == :has_shot and not is_a_contest(start)
}

test "a line-up where no first pass makes a shot isn't fair" {
  start = arrange(:plain, [at(10, 4), at(4, 5), at(3, 2)], [at(4, 3), at(8, 3), at(0, 4)])
  expect verdict_by_playing(start) == :has_no_chance and not is_a_contest(start)
}
