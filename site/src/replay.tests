import test_tabs { css, wait }
import ./steps { choose, heading, run_to, score_with_jo, start_with_friend }

with test_tabs

test "a goal replays as straight lines that join, and can be watched again later" {
  tab = start_with_friend("Klein bottle")
  score_with_jo(tab)
  wait(6s)
  expect tab.texts(css(".replay header p span")) == ["2 kicks, 3 seams, 9 squares"]

  // Jo's shot went up and right, which is down and right in her upside-down copy.
  expect tab.attribute(css(".unrolled .leg:not(.shot)"), "d") == "M1.50 3.50L-0.50 3.50"
  expect tab.attribute(css(".unrolled .shot"), "d") == "M-0.50 3.50L6.50 10.50"
  expect tab.count(css(".visited")) == 3
  expect tab.count(css(".unrolled > [transform='translate(0 0) scale(1 1)'] .fern")) == 1
  expect tab.count(css(".unrolled > [transform='translate(-11 7) scale(1 -1)'] .jo")) == 1
  folded = "M10.50 3.50L11.00 3.00M0.00 4.00L3.00 7.00M3.00 0.00L6.50 3.50"
  expect tab.attribute(css(".inset .shot"), "d") == folded

  tab.click("Watch again")
  expect tab.count(css(".unrolled .leg")) == 1
  choose(tab, "Play on")
  expect tab.count(css(".replay")) == 0 and heading(tab) == "Blues: move a child"
  tab.click("Replay goal 1, by Jo")
  expect tab.is_visible("Jo's goal, unrolled") and tab.is_disabled("Pip")
  tab.click("Close replay")
  expect tab.is_enabled("Pip")
}

test "a child who passed and then ran is on the true field once in the replay" {
  tab = start_with_friend("Klein bottle")
  run_to(tab, "Jo", 10, 3)
  choose(tab, "Kick left: to Jo")
  choose(tab, "Stand firm")
  run_to(tab, "Fern", 2, 1)
  choose(tab, "Kick up right: goal!")
  wait(6s)
  expect tab.count(css(".unrolled [transform='translate(0 0) scale(1 1)'] .child.fern")) == 1
}
