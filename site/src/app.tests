// The page as a whole: the ways that an attack ends, and the help.
import test_tabs { css, open_tab }
import ./situations { score_with_jo }
import ./steps { advice, caption, choose, heading, run_to, scores, stands_on, start_with_friend }

with test_tabs

test "an interception hands the attack over" {
  tab = start_with_friend("Doughnut")
  run_to(tab, "Gus", 1, 5)
  choose(tab, "Kick right: cut out")
  expect heading(tab) == "Lina intercepts" and scores(tab) == ["0", "0"]
  choose(tab, "Play on")
  expect heading(tab) == "Blues: move a child" and tab.is_visible("4 kicks left")
}

test "a kick that hits a coat is forecast, and scores nothing" {
  tab = start_with_friend("Doughnut")
  expect advice(tab) == "Pick a teammate of Fern's, and run to where a pass can find them."
  choose(tab, "Stay put")
  expect advice(tab) == "Aim at a teammate, or at any copy of one."
  tab.hover("Kick up right: coat")
  expect caption(tab) == "This kick crosses 1 seam and hits a coat."
  choose(tab, "Kick up right: coat")
  expect heading(tab) == "It hit a coat" and scores(tab) == ["0", "0"]
}

test "a kick that reaches nobody is forecast, and scores nothing" {
  tab = start_with_friend("Sideways Klein")
  run_to(tab, "Gus", 1, 5)
  tab.hover("Kick up right: nobody")
  expect caption(tab) == "This kick crosses 3 seams and reaches nobody."
  choose(tab, "Kick up right: nobody")
  expect heading(tab) == "Nobody there" and scores(tab) == ["0", "0"]
}

test "a first goal can be scored by the buttons alone" {
  tab = start_with_friend("Sideways Klein")
  for button in ["Stay put", "Kick down: to Jo"] { choose(tab, button) }
  expect advice(tab) == "Jo has 1 shot. Get a defender on or beside each gold line."
  for button in ["Stand firm", "Stay put", "Kick up left: goal!"] { choose(tab, button) }
  expect heading(tab) == "Jo scores!"
  expect tab.texts(css(".replay header p span")) == ["2 kicks, 2 seams, 10 squares"]
}

test "a goal goes on the scoreboard" {
  tab = start_with_friend("Klein bottle")
  score_with_jo(tab)
  expect heading(tab) == "Jo scores!" and scores(tab) == ["1", "0"]
  expect advice(tab) == "It's the Blues' turn to attack."
  tab.click("Close replay")
  expect stands_on(tab, "ball", 6, 3)
}

test "the rules can be read and put away" {
  tab = open_tab("/")
  tab.click("How to play")
  expect tab.has_text(css("dialog"), "You have 4 kicks to score.")
  expect tab.has_text(css("dialog"), "To leave the run out, choose “Stay put”.")
  expect tab.has_text(css("dialog"), "A cup has 4 rounds.")
  expect tab.has_text(css("dialog"), "the team whose goals took fewer kicks wins")
  tab.click("Got it")
  expect tab.count(css("dialog")) == 0
}

test "on a phone, the rules open at their top" {
  tab = open_tab("/")
  tab.resize(360, 740)
  tab.click("How to play")
  expect tab.bounding_box(css("dialog h2")).y > 0.0
}

test "random clicking breaks nothing" {
  set_time_limit(120s)
  tab = start_with_friend("Cross-cap")
  tab.run_random_steps(60)
}
