import test_tabs { BrowserTab, becomes_true, css, wait }
import ./steps { choose, click_square, heading, run_to, stands_on, start }

with test_tabs

fn give_ball_to_page(tab: BrowserTab) {
  run_to(tab, "Gus", 1, 5)
  choose(tab, "Kick right: cut out")
  tab.click("Play on")
  wait(1s)
}

test "the page closes a shot that wraps" {
  tab = start("Klein bottle", "Easy")
  run_to(tab, "Jo", 10, 3)
  tab.click("Kick left: to Jo")
  expect becomes_true(2s, () => tab.count(css(".trail.shot")) == 2)
  expect becomes_true(5s, () => heading(tab) == "Reds: move a child")
  expect tab.count(css(".trail.shot")) == 0
}

test "the page attacks by itself, and its children can't be picked" {
  tab = start("Doughnut", "Hard")
  give_ball_to_page(tab)
  expect heading(tab) == "The Blues are thinking…" and tab.count(css(".controls button")) == 0
  click_square(tab, 2, 5)
  expect tab.count(css(".runner.picked")) == 0
  expect becomes_true(10s, () => heading(tab) == "Reds: place a defender")
  expect tab.is_visible("3 kicks left")
  tab.click("Fern")
  expect tab.count(css(".runner.picked")) == 1
}

test "the page waits while a new match is considered, and goes on if the old one is resumed" {
  tab = start("Doughnut", "Fair")
  give_ball_to_page(tab)
  tab.click("New match")
  tab.click("A friend")
  wait(5s)
  tab.click("Resume match")
  expect tab.is_visible("4 kicks left")
  expect becomes_true(10s, () => heading(tab) == "Reds: place a defender")
}
