// What the page says and draws when an attack has one kick left.
import test_tabs { BrowserTab, css }
import ./situations { down_right, pass_to_gus_with_fern_on, pass_to_jo, take_spare_turns, up_right }
import ./steps {
  advice, caption, choose, click_square, expect_gold_lines, heading, hover_square, run_to,
  start_with_friend,
}

with test_tabs

test "the last kick offers no shot after a pass, and says that a pass ends the attack" {
  tab = start_with_friend("Doughnut")
  take_spare_turns(tab, 3)
  tab.click("Jo")
  hover_square(tab, 10, 3)
  expect caption(tab) == "With Jo here, Fern has no shot."
  expect tab.count(css(".plane .shot")) == 0 and tab.count(css(".trail.safe")) == 1
  click_square(tab, 10, 3)
  hover_square(tab, 10, 3)
  expect caption(tab) == "This kick crosses 1 seam and reaches Jo, which ends the attack."
  hover_square(tab, 1, 1)
  expect caption(tab) == "This kick crosses 1 seam and comes back to Fern, which ends the attack."
  hover_square(tab, 3, 3)
  expect caption(tab) == "This kick is intercepted by Lina."
  tab.hover("Kick left: to Jo")
  expect caption(tab) == "This kick crosses 1 seam and reaches Jo, which ends the attack."
}

test "a run shows the runner's shots with two kicks left, and the kicker's with one" {
  tab = start_with_friend("Doughnut")
  take_spare_turns(tab, 2)
  tab.click("Jo")
  hover_square(tab, 10, 3)
  expect caption(tab) == "Jo can take a pass here, and would have 2 shots."
  expect_gold_lines(tab, [up_right, down_right])
  click_square(tab, 10, 3)
  expect caption(tab) == "This kick crosses 1 seam and reaches Jo."
  choose(tab, "Kick left: to Jo")
  choose(tab, "Stand firm")

  tab.click("Gus")
  hover_square(tab, 3, 5)
  expect caption(tab) == "With Gus here, Jo has 2 shots."
  expect_gold_lines(tab, [up_right, down_right])
  hover_square(tab, 1, 5)
  expect caption(tab) == "With Gus here, Jo has 1 shot."
  expect_gold_lines(tab, [up_right])
  expect tab.count(css(".lane.shot")) == 1
  click_square(tab, 1, 5)
  choose(tab, "Kick up right: goal!")
  expect heading(tab) == "Jo scores!"
}

// Jo gets the ball with one kick left. Gus is in the way of her shot down right.
fn pass_to_jo_with_fern_on(x: Int, y: Int) -> BrowserTab {
  tab = pass_to_gus_with_fern_on(x, y)
  run_to(tab, "Jo", 10, 3)
  choose(tab, "Kick up left: to Jo")
  tab
}

test "before the last run, both teams see a shot that one teammate could step out of" {
  tab = pass_to_jo_with_fern_on(2, 3)
  tab.click("Pip")
  hover_square(tab, 8, 2)
  expect caption(tab) == "With Pip here, Jo has 2 shots."
  expect_gold_lines(tab, [up_right, down_right])
  run_to(tab, "Ravi", 0, 1)
  expect_gold_lines(tab, [down_right])
  expect advice(tab) == "Jo has a shot! First move a teammate, and leave the gold line clear."
}

test "the last kick offers no shot that both teammates would have to step out of" {
  tab = pass_to_jo_with_fern_on(2, 6)
  expect_gold_lines(tab, [up_right])
  expect advice(tab) == "Jo has 1 shot. Get a defender on or beside each gold line."
  run_to(tab, "Ravi", 0, 1)
  hover_square(tab, 1, 5)
  expect tab.count(css(".plane .shot")) == 0
  expect advice(tab) == "This is the last kick, and Jo has no shot as things stand."
}

test "in the last turn, every square that the runner can reach has the small dot" {
  tab = start_with_friend("Doughnut")
  take_spare_turns(tab, 2)
  pass_to_jo(tab)
  choose(tab, "Stand firm")
  tab.click("Gus")
  expect tab.count(css(".landing")) == 33
  expect tab.count(css(".landing.open")) == 0 and tab.count(css(".landing[r='0.09']")) == 33
}
