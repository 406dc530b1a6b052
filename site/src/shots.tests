// Which shots the page draws in gold and counts, before the attackers' last turn.
import test_tabs { css }
import ./steps {
  advice, caption, choose, expect_gold_lines, hover_square, pass_to_gus_with_fern_on, run_to,
  up_right,
}

with test_tabs

// This is Gus's shot down right from (1, 5), on the Doughnut.
const shot_by_gus = "M1.50 5.50L6.50 10.50"

test "a runner isn't promised a decoy" {
  tab = pass_to_gus_with_fern_on(2, 6)
  expect_gold_lines(tab, [shot_by_gus])
  tab.click("Jo")
  hover_square(tab, 10, 3)
  expect caption(tab) == "Jo can take a pass here, and would have 1 shot."
  expect_gold_lines(tab, [up_right])
  expect tab.count(css(".trail.safe")) == 1
}

test "the defenders aren't asked to close a decoy" {
  tab = pass_to_gus_with_fern_on(2, 6)
  run_to(tab, "Jo", 10, 3)
  choose(tab, "Kick up left: to Jo")
  expect advice(tab) == "Jo has 1 shot. Get a defender on or beside each gold line."
  expect_gold_lines(tab, [up_right])
  tab.click("Ravi")
  hover_square(tab, 0, 1)
  expect caption(tab) == "With Ravi here, Jo has no shot." and tab.count(css(".plane .shot")) == 0
}
