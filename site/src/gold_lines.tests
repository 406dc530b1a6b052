// Which shots the page draws in gold, and the words that count them. commentary.tests checks the
// same against a slow model, without the page.
import test_tabs { BrowserTab, css }
import ./situations {
  down_right, jos_turn, pass_to_gus_with_fern_on, pass_to_jo, take_spare_turns, up_right,
}
import ./steps {
  advice, caption, choose, click_square, expect_gold_lines, heading, hover_square, open_match,
  run_to, stands_on, start_with_friend,
}

with test_tabs

// This is Gus's shot down right from (1, 5), on the Doughnut.
const shot_by_gus = "M1.50 5.50L6.50 10.50"

// While a run is pointed at.

test "pointing at a run shows the pass and the shots that would follow" {
  tab = start_with_friend("Klein bottle")
  tab.click("Jo")
  expect tab.count(css(".landing.open[transform='translate(10.50 3.50)']")) == 1
  expect tab.count(css(".landing:not(.open)[transform='translate(9.50 2.50)']")) == 1
  hover_square(tab, 10, 3)
  expect caption(tab) == "Jo can take a pass here, and would have 2 shots."
  expect tab.count(css(".trail.safe")) == 1 and tab.count(css(".trail.shot")) == 2
  hover_square(tab, 9, 2)
  expect caption(tab) == "No pass can reach Jo here." and tab.count(css(".trail")) == 0
}

test "a defender sees which shots a placement would leave" {
  tab = start_with_friend("Klein bottle")
  pass_to_jo(tab)
  expect tab.count(css(".trail.shot")) == 2
  expect advice(tab) == "Jo has 2 shots. Get a defender on or beside each gold line."
  tab.click("Ravi")
  hover_square(tab, 0, 1)
  expect caption(tab) == "With Ravi here, Jo has 1 shot." and tab.count(css(".trail.shot")) == 1
  expect tab.count(css(".reach[x='10.04'][y='5.04']")) == 1
}

test "a run's words count the kicks that would then score" {
  tab = start_with_friend("Doughnut")
  pass_to_jo(tab)
  choose(tab, "Stand firm")
  expect tab.is_visible("3 kicks left")
  tab.click("Gus")
  hover_square(tab, 3, 5)
  expect caption(tab) == "With Gus here, Jo has 2 shots."
  expect_gold_lines(tab, [up_right, down_right])
  hover_square(tab, 1, 5)
  expect caption(tab) == "With Gus here, Jo has 1 shot."
  expect_gold_lines(tab, [up_right])
}

test "a run that blocks the only shot gets a warning, and then the words about a pass" {
  tab = start_with_friend("Doughnut")
  pass_to_jo(tab)
  run_to(tab, "Ravi", 0, 1)
  tab.click("Gus")
  hover_square(tab, 1, 5)
  expect caption(tab)
    == "With Gus here, Jo has no shot. Gus can take a pass here, and would have 1 shot."
  expect tab.attribute(css(".trail.safe .straight"), "d") == "M10.50 3.50L12.50 5.50"
  expect_gold_lines(tab, [shot_by_gus])
  expect tab.count(css(".landing.open[transform='translate(1.50 5.50)']")) == 1
}

test "a run that leaves the other teammate in the shot's way gets a warning too" {
  tab = pass_to_gus_with_fern_on(2, 6)
  tab.click("Jo")
  hover_square(tab, 9, 0)
  expect caption(tab) == "With Jo here, Gus has no shot. No pass can reach Jo here."
  expect tab.count(css(".trail")) == 0
}

test "a run gets no warning if there's no shot to lose" {
  tab = start_with_friend("Doughnut")
  tab.click("Jo")
  hover_square(tab, 10, 3)
  expect caption(tab) == "Jo can take a pass here, and would have 2 shots."
}

// Decoys.

test "a runner isn't promised a decoy" {
  tab = pass_to_gus_with_fern_on(2, 6)
  expect_gold_lines(tab, [shot_by_gus])
  tab.click("Jo")
  hover_square(tab, 10, 3)
  expect caption(tab)
    == "With Jo here, Gus has no shot. Jo can take a pass here, and would have 1 shot."
  expect_gold_lines(tab, [up_right])
  expect tab.count(css(".trail.safe")) == 1
}

test "the defenders aren't asked to close a decoy" {
  tab = pass_to_gus_with_fern_on(2, 6)
  run_to(tab, "Jo", 10, 3)
  choose(tab, "Kick up left: to Jo")
  expect advice(tab) == "Jo has 1 shot. Get a defender on or beside each gold line."
  expect_gold_lines(tab, [up_right])
  tab.click("Ravi")
  hover_square(tab, 0, 1)
  expect caption(tab) == "With Ravi here, Jo has no shot." and tab.count(css(".plane .shot")) == 0
}

// At the kick.

test "a child with a clear shot can just take it" {
  tab = start_with_friend("Doughnut")
  pass_to_jo(tab)
  expect tab.texts(css(".controls button")) == ["Lina", "Pip", "Ravi", "Stand firm"]
  choose(tab, "Stand firm")
  expect advice(tab) == "Jo can score from here. Stay put, and kick along a gold line."
  choose(tab, "Stay put")
  expect advice(tab) == "Jo can score. Kick along a gold line."
  expect_gold_lines(tab, [up_right, down_right])
  choose(tab, "Kick up right: goal!")
  tab.click("Close replay")
  expect heading(tab) == "Jo scores!" and stands_on(tab, "gus", 2, 5)
  expect tab.texts(css(".goals small")) == ["2 kicks, 3 seams, 9 squares"]
}

test "a shot that needs a teammate to step aside isn't gold after staying put" {
  tab = start_with_friend("Doughnut")
  run_to(tab, "Gus", 1, 5)
  for button in ["Kick down: to Gus", "Stand firm"] { choose(tab, button) }
  run_to(tab, "Jo", 10, 3)
  choose(tab, "Kick up left: to Jo")
  run_to(tab, "Ravi", 0, 1)
  expect_gold_lines(tab, [down_right])
  expect advice(tab) == "Jo has a shot! First move a teammate, and leave the gold line clear."
  choose(tab, "Stay put")
  expect tab.count(css(".plane .shot")) == 0 and tab.is_visible("Kick down right: to Gus")
  choose(tab, "Go back")
  expect_gold_lines(tab, [down_right])
  run_to(tab, "Gus", 2, 5)
  choose(tab, "Kick down right: goal!")
  expect heading(tab) == "Jo scores!"
}

fn expect_both_shots(tab: BrowserTab) {
  expect_gold_lines(tab, [up_right, down_right])
  for start in ["M10.50 3.50L11.00 3.00", "M10.50 3.50L11.00 4.00"] {
    expect tab.count(css(".trail.shot .folded[d^='{start}']")) == 1
  }
}

test "the gold lines stay while a kick that doesn't score is pointed at, but a shot shows alone" {
  set_time_limit(120s)
  tab = open_match(jos_turn, :still_desktop)
  tab.point_at("Stay put", 10.0, 20.0)
  choose(tab, "Stay put")
  expect advice(tab) == "Jo can score. Kick along a gold line."
  expect_both_shots(tab)

  tab.hover("Kick left: cut out")
  expect_both_shots(tab)
  expect caption(tab) == "This kick is intercepted by Pip."
  expect tab.attribute(css(".trail.lost .straight"), "d") == "M10.50 3.50L9.50 3.50"
  expect tab.count(css(".trail.lost .end-mark path")) == 1
  tab.hover("Kick right: to Fern")
  expect_both_shots(tab)
  expect tab.count(css(".trail.safe")) == 1
  tab.hover("Kick up right: goal!")
  expect_gold_lines(tab, [up_right])
  expect tab.count(css(".trail")) == 1

  choose(tab, "Go back")
  run_to(tab, "Gus", 3, 5)
  expect caption(tab) == "This kick is intercepted by Pip."
  expect_both_shots(tab)
}

// With one kick left.

test "the last kick offers no shot after a pass, and says that a pass ends the attack" {
  tab = start_with_friend("Doughnut")
  take_spare_turns(tab, 3)
  tab.click("Jo")
  hover_square(tab, 10, 3)
  expect caption(tab) == "With Jo here, Fern has no shot."
  expect tab.count(css(".plane .shot")) == 0 and tab.count(css(".trail.safe")) == 1
  click_square(tab, 10, 3)
  hover_square(tab, 10, 3)
  expect caption(tab) == "This kick crosses 1 seam and reaches Jo, which ends the attack."
  hover_square(tab, 1, 1)
  expect caption(tab) == "This kick crosses 1 seam and comes back to Fern, which ends the attack."
  hover_square(tab, 3, 3)
  expect caption(tab) == "This kick is intercepted by Lina."
  tab.hover("Kick left: to Jo")
  expect caption(tab) == "This kick crosses 1 seam and reaches Jo, which ends the attack."
}

test "a run shows the runner's shots with two kicks left, and the kicker's with one" {
  tab = start_with_friend("Doughnut")
  take_spare_turns(tab, 2)
  tab.click("Jo")
  hover_square(tab, 10, 3)
  expect caption(tab) == "Jo can take a pass here, and would have 2 shots."
  expect_gold_lines(tab, [up_right, down_right])
  click_square(tab, 10, 3)
  expect caption(tab) == "This kick crosses 1 seam and reaches Jo."
  choose(tab, "Kick left: to Jo")
  choose(tab, "Stand firm")

  tab.click("Gus")
  hover_square(tab, 3, 5)
  expect caption(tab) == "With Gus here, Jo has 2 shots."
  expect_gold_lines(tab, [up_right, down_right])
  hover_square(tab, 1, 5)
  expect caption(tab) == "With Gus here, Jo has 1 shot."
  expect_gold_lines(tab, [up_right])
  expect tab.count(css(".lane.shot")) == 1
  click_square(tab, 1, 5)
  choose(tab, "Kick up right: goal!")
  expect heading(tab) == "Jo scores!"
}

// Jo gets the ball with one kick left. Gus is in the way of her shot down right.
fn pass_to_jo_with_fern_on(x: Int, y: Int) -> BrowserTab {
  tab = pass_to_gus_with_fern_on(x, y)
  run_to(tab, "Jo", 10, 3)
  choose(tab, "Kick up left: to Jo")
  tab
}

test "before the last run, both teams see a shot that one teammate could step out of" {
  tab = pass_to_jo_with_fern_on(2, 3)
  tab.click("Pip")
  hover_square(tab, 8, 2)
  expect caption(tab) == "With Pip here, Jo has 2 shots."
  expect_gold_lines(tab, [up_right, down_right])
  run_to(tab, "Ravi", 0, 1)
  expect_gold_lines(tab, [down_right])
  expect advice(tab) == "Jo has a shot! First move a teammate, and leave the gold line clear."
}

test "the last kick offers no shot that both teammates would have to step out of" {
  tab = pass_to_jo_with_fern_on(2, 6)
  expect_gold_lines(tab, [up_right])
  expect advice(tab) == "Jo has 1 shot. Get a defender on or beside each gold line."
  run_to(tab, "Ravi", 0, 1)
  hover_square(tab, 1, 5)
  expect tab.count(css(".plane .shot")) == 0
  expect advice(tab) == "This is the last kick, and Jo has no shot as things stand."
}
