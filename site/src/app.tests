import test_tabs { css, open_tab, wait }
import ./situations { score_with_jo }
import ./steps {
  advice, caption, choose, click_square, heading, hover_square, run_to, scores, stands_on,
  start_with_friend,
}

with test_tabs

test "six children are drawn once, and the copies are flipped as the chosen gluing says" {
  (title, right, below) = each(
    ("Doughnut", "translate(11 0) scale(1 1)", "translate(0 7) scale(1 1)"),
    ("Klein bottle", "translate(11 7) scale(1 -1)", "translate(0 7) scale(1 1)"),
    ("Sideways Klein", "translate(11 0) scale(1 1)", "translate(11 7) scale(-1 1)"),
    ("Cross-cap", "translate(11 7) scale(1 -1)", "translate(11 7) scale(-1 1)"),
  )
  tab = open_tab("/")
  tab.click(title)
  expect tab.count(css(".child")) == 6 and tab.count(css("use[href='#children']")) == 8
  for transform in [right, below] {
    expect tab.count(css("use[href='#children'][transform='{transform}']")) == 1
  }
}

test "a turn is played by clicking on the field or on its copies" {
  tab = start_with_friend("Klein bottle")
  expect heading(tab) == "Reds: move a child"

  // Jo is on (9, 1), so her upside-down copy to the left is on (-2, 5).
  click_square(tab, -2, 5)
  click_square(tab, -1, 3)
  expect stands_on(tab, "jo", 10, 3) and heading(tab) == "Reds: kick the ball"
  hover_square(tab, 3, 3)
  expect caption(tab) == "This kick is intercepted by Lina."
  hover_square(tab, 10, 3)
  expect caption(tab) == "This kick crosses 1 seam and reaches Jo."
  click_square(tab, 10, 3)
  expect heading(tab) == "Blues: place a defender" and tab.is_visible("3 kicks left")
}

test "a click that can't be a move is explained, and moves nobody" {
  tab = start_with_friend("Doughnut")
  click_square(tab, 3, 0)
  expect caption(tab) == "Pick a child first."
  tab.click("Gus")
  for (x, y, why) in [
    (1, 3, "Fern has the ball, and can't run with it."),
    (4, 3, "Lina is on the other team."),
    (5, 5, "No goal-hanging! Nobody may stand in the box."),
    (8, 1, "That's too far for Gus."),
  ] {
    click_square(tab, x, y)
    expect caption(tab) == why and stands_on(tab, "gus", 2, 5)
  }
}

test "a run can be undone" {
  tab = start_with_friend("Doughnut")
  run_to(tab, "Gus", 1, 5)
  expect stands_on(tab, "gus", 1, 5)
  choose(tab, "Undo run")
  expect stands_on(tab, "gus", 2, 5) and heading(tab) == "Reds: move a child"
}

test "an interception hands the attack over" {
  tab = start_with_friend("Doughnut")
  run_to(tab, "Gus", 1, 5)
  choose(tab, "Kick right: cut out")
  expect heading(tab) == "Lina intercepts" and scores(tab) == ["0", "0"]
  choose(tab, "Play on")
  expect heading(tab) == "Blues: move a child" and tab.is_visible("4 kicks left")
}

test "a kick that hits a coat is forecast, and scores nothing" {
  tab = start_with_friend("Doughnut")
  expect advice(tab) == "Pick a teammate of Fern's, and run to where a pass can find them."
  choose(tab, "Stay put")
  expect advice(tab) == "Aim at a teammate, or at any copy of one."
  tab.hover("Kick up right: coat")
  expect caption(tab) == "This kick crosses 1 seam and hits a coat."
  choose(tab, "Kick up right: coat")
  expect heading(tab) == "It hit a coat" and scores(tab) == ["0", "0"]
}

test "a kick that reaches nobody is forecast, and scores nothing" {
  tab = start_with_friend("Sideways Klein")
  run_to(tab, "Gus", 1, 5)
  tab.hover("Kick up right: nobody")
  expect caption(tab) == "This kick crosses 3 seams and reaches nobody."
  choose(tab, "Kick up right: nobody")
  expect heading(tab) == "Nobody there" and scores(tab) == ["0", "0"]
}

test "a first goal can be scored by the buttons alone" {
  tab = start_with_friend("Sideways Klein")
  for button in ["Stay put", "Kick down: to Jo"] { choose(tab, button) }
  expect advice(tab) == "Jo has 1 shot. Get a defender on or beside each gold line."
  for button in ["Stand firm", "Stay put", "Kick up left: goal!"] { choose(tab, button) }
  expect heading(tab) == "Jo scores!"
  expect tab.texts(css(".replay header p span")) == ["2 kicks, 2 seams, 10 squares"]
}

test "a goal goes on the scoreboard" {
  tab = start_with_friend("Klein bottle")
  score_with_jo(tab)
  expect heading(tab) == "Jo scores!" and scores(tab) == ["1", "0"]
  expect advice(tab) == "It's the Blues' turn to attack."
  tab.click("Close replay")
  expect stands_on(tab, "ball", 6, 3)
}

test "a double click makes the run, and doesn't kick as well" {
  tab = start_with_friend("Klein bottle")
  tab.set_reduced_motion(each(false, true))
  tab.click("Jo")
  hover_square(tab, 10, 3)
  tab.double_click(css(".frame"))
  wait(3s)
  expect stands_on(tab, "jo", 10, 3) and heading(tab) == "Reds: kick the ball"
}

test "a ball that's still rolling doesn't land in the next match" {
  tab = start_with_friend("Doughnut")
  run_to(tab, "Gus", 3, 5)
  tab.click("Kick up: to Fern")
  tab.click("New match")
  choose(tab, "Kick off")
  expect heading(tab) == "Reds: move a child" and stands_on(tab, "gus", 2, 5)
}

test "the far corner of the copies can be clicked once they're all in view" {
  tab = start_with_friend("Cross-cap")
  tab.click("See all copies")

  // Gus is on (2, 5), and the copy at the bottom right is turned right round.
  click_square(tab, 19, 8)
  click_square(tab, 21, 7)
  expect stands_on(tab, "gus", 0, 6)
}

test "the rules can be read and put away" {
  tab = open_tab("/")
  tab.click("How to play")
  expect tab.has_text(css("dialog"), "You have 4 kicks to score.")
  expect tab.has_text(css("dialog"), "To leave the run out, choose “Stay put”.")
  expect tab.has_text(css("dialog"), "A cup has 4 rounds.")
  expect tab.has_text(css("dialog"), "the team whose goals took fewer kicks wins")
  tab.click("Got it")
  expect tab.count(css("dialog")) == 0
}

test "on a phone, the rules open at their top" {
  tab = open_tab("/")
  tab.resize(360, 740)
  tab.click("How to play")
  expect tab.bounding_box(css("dialog h2")).y > 0.0
}

test "random clicking breaks nothing" {
  set_time_limit(120s)
  tab = start_with_friend("Cross-cap")
  tab.run_random_steps(60)
}
