import ./field { Gluing }
import ./helpers { Verdict, arrange, at, verdict_by_playing }
import ./line_up

test "the first line-up of a First to 3 is fair on the Cross-cap, but not on the Doughnut" {
  (gluing, verdict) =
    each((Gluing.twisted_both, Verdict.fair), (Gluing.plain, Verdict.can_be_forced))
  start = line_up.for_attack(gluing, each(0, 1))
  expect verdict_by_playing(start) == verdict and is_a_contest(start) == (verdict == :fair)
}

test "a line-up with a shot isn't fair" {
  start = arrange(:plain, [at(1, 2), at(1, 5), at(9, 0)], [at(4, 3), at(8, 3), at(4, 5)])
  expect verdict_by_playing(start) == :has_shot and not is_a_contest(start)
}

test "a line-up where no first pass makes a shot isn't fair" {
  start = arrange(:plain, [at(10, 4), at(4, 5), at(3, 2)], [at(4, 3), at(8, 3), at(0, 4)])
  expect verdict_by_playing(start) == :has_no_chance and not is_a_contest(start)
}
