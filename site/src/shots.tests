// Which shots the page draws in gold and counts, before the attackers' last turn.
import test_tabs { css }
import ./situations { down_right, pass_to_gus_with_fern_on, pass_to_jo, up_right }
import ./steps {
  advice, caption, choose, expect_gold_lines, hover_square, run_to, start_with_friend,
}

with test_tabs

// This is Gus's shot down right from (1, 5), on the Doughnut.
const shot_by_gus = "M1.50 5.50L6.50 10.50"

test "a runner isn't promised a decoy" {
  tab = pass_to_gus_with_fern_on(2, 6)
  expect_gold_lines(tab, [shot_by_gus])
  tab.click("Jo")
  hover_square(tab, 10, 3)
  expect caption(tab)
    == "With Jo here, Gus has no shot. Jo can take a pass here, and would have 1 shot."
  expect_gold_lines(tab, [up_right])
  expect tab.count(css(".trail.safe")) == 1
}

test "the defenders aren't asked to close a decoy" {
  tab = pass_to_gus_with_fern_on(2, 6)
  run_to(tab, "Jo", 10, 3)
  choose(tab, "Kick up left: to Jo")
  expect advice(tab) == "Jo has 1 shot. Get a defender on or beside each gold line."
  expect_gold_lines(tab, [up_right])
  tab.click("Ravi")
  hover_square(tab, 0, 1)
  expect caption(tab) == "With Ravi here, Jo has no shot." and tab.count(css(".plane .shot")) == 0
}

test "a run's words count the kicks that would then score" {
  tab = start_with_friend("Doughnut")
  pass_to_jo(tab)
  choose(tab, "Stand firm")
  expect tab.is_visible("3 kicks left")
  tab.click("Gus")
  hover_square(tab, 3, 5)
  expect caption(tab) == "With Gus here, Jo has 2 shots."
  expect_gold_lines(tab, [up_right, down_right])
  hover_square(tab, 1, 5)
  expect caption(tab) == "With Gus here, Jo has 1 shot."
  expect_gold_lines(tab, [up_right])
}

test "a run that blocks the only shot gets a warning, and then the words about a pass" {
  tab = start_with_friend("Doughnut")
  pass_to_jo(tab)
  run_to(tab, "Ravi", 0, 1)
  tab.click("Gus")
  hover_square(tab, 1, 5)
  expect caption(tab)
    == "With Gus here, Jo has no shot. Gus can take a pass here, and would have 1 shot."
  expect tab.attribute(css(".trail.safe .straight"), "d") == "M10.50 3.50L12.50 5.50"
  expect_gold_lines(tab, [shot_by_gus])
  expect tab.count(css(".landing.open[transform='translate(1.50 5.50)']")) == 1
}

test "a run that leaves the other teammate in the shot's way gets a warning too" {
  tab = pass_to_gus_with_fern_on(2, 6)
  tab.click("Jo")
  hover_square(tab, 9, 0)
  expect caption(tab) == "With Jo here, Gus has no shot. No pass can reach Jo here."
  expect tab.count(css(".trail")) == 0
}

test "a run gets no warning if there's no shot to lose" {
  tab = start_with_friend("Doughnut")
  tab.click("Jo")
  hover_square(tab, 10, 3)
  expect caption(tab) == "Jo can take a pass here, and would have 2 shots."
}
