// Turns in which the attackers leave out their run.
import test_tabs { BrowserTab, becomes_true, css, wait }
import ./rules/cup { start_of }
import ./rules/line_up
import ./steps {
  choose, expect_everyone_at, heading, run_to, stands_on, start_cup, start_with_friend,
}

with test_tabs

// These go in reading order, from up left to down right.
fn kicks(tab: BrowserTab) -> List<Text> { tab.texts(css(".compass button:not(.undo)")) }

fn stay_and_kick(tab: BrowserTab, kick: Str) {
  choose(tab, "Stay put")
  choose(tab, "Kick {kick}")
}

test "staying put goes straight to the kick, whether or not a child was picked, and can go back" {
  tab = start_with_friend("Doughnut")
  expect tab.texts(css(".controls button")) == ["Gus", "Jo", "Stay put"]
  if each(true, false) { tab.click("Gus") }
  choose(tab, "Stay put")
  expect heading(tab) == "Reds: kick the ball" and tab.is_visible("4 kicks left")
  expect_everyone_at(tab, line_up.for_attack(:plain, 0))
  expect kicks(tab)
    == ["cut out", "to Fern", "coat", "cut out", "cut out", "cut out", "to Fern", "coat"]
  expect tab.is_visible("Go back") and not tab.is_visible("Undo run")

  choose(tab, "Go back")
  expect heading(tab) == "Reds: move a child" and tab.is_visible("4 kicks left")
  expect_everyone_at(tab, line_up.for_attack(:plain, 0))
  run_to(tab, "Jo", 10, 3)
  expect tab.is_visible("Undo run") and not tab.is_visible("Go back")
}

test "four turns without a run use the four kicks, and move nobody" {
  tab = start_with_friend("Doughnut")
  for turn, left in ["4 kicks left", "3 kicks left", "2 kicks left", "1 kick left"] {
    if turn > 0 { choose(tab, "Stand firm") }
    expect tab.is_visible(left)
    stay_and_kick(tab, "up: to Fern")
  }

  expect heading(tab) == "Out of kicks" and tab.texts(css(".controls button")) == ["Play on"]
  expect_everyone_at(tab, line_up.for_attack(:plain, 0))
}

test "both teams can stay put in a cup, and the card counts their kicks" {
  tab = start_cup("Klein bottle", "A friend", "4")
  for (team, first, second, third) in [
    ("red", "fern", "gus", "Jo"), ("blue", "lina", "pip", "Ravi"),
  ] {
    expect stands_on(tab, first, 3, 3)
      and stands_on(tab, second, 3, 5)
      and stands_on(tab, third.lower_ascii(), 3, 2)
    stay_and_kick(tab, "up: to {third}")
    choose(tab, "Stand firm")
    stay_and_kick(tab, "down left: goal!")
    expect heading(tab) == "{third} scores!"
    expect tab.texts(css(".cup-card .{team} td:nth-of-type(1) [aria-hidden]")) == ["2"]
    choose(tab, "Play on")
  }
}

test "the page answers a pass that had no run, and its own turns have no button" {
  tab = start_cup("Klein bottle", "Easy", "4")
  choose(tab, "Stay put")
  tab.click("Kick up: to Jo")
  expect becomes_true(2s, () => heading(tab) == "The Blues are thinking…")
  expect not tab.is_visible("Stay put")
  expect becomes_true(5s, () => heading(tab) == "Reds: move a child")
  rover = start_of(:twisted_ends, 4, 0, :red).square_of(:ravi)
  starts = [("lina", 4, 3), ("pip", 8, 3), ("ravi", rover.x, rover.y)]
  expect starts.count(((child, x, y)) => stands_on(tab, child, x, y)) == 2
  expect tab.count(css(".plane .shot")) == 0
  choose(tab, "Stay put")
  expect kicks(tab).size == 8 and not kicks(tab).has("goal!")

  choose(tab, "Kick down right: cut out")
  tab.click("Play on")
  expect becomes_true(2s, () => heading(tab) == "The Blues are thinking…")
  expect becomes_true(10s, () => {
    expect not tab.is_visible("Stay put")
    heading(tab) == "Reds: place a defender"
  })
}

test "where staying put would force a cup's goal, the button is disabled and a note says why" {
  note = "To keep the cup fair, this turn needs a run."
  tab = start_cup("Doughnut", "A friend", "22")
  expect stands_on(tab, "fern", 9, 3) and stands_on(tab, "gus", 9, 0) and stands_on(tab, "jo", 8, 0)
  expect tab.is_disabled("Stay put") and tab.is_visible(note)
  run_to(tab, "Jo", 7, 0)
  for button in ["Kick up: to Gus", "Stand firm"] { choose(tab, button) }
  expect tab.is_enabled("Stay put") and not tab.is_visible(note)
}

test "a double click on any part of a button makes one move" {
  tab = start_with_friend("Doughnut")
  width = tab.bounding_box("Stay put").width
  tab.point_at("Stay put", width * each(0.1, 0.5, 0.9), 20.0)
  tab.double_click("Stay put")
  wait(2s)
  expect heading(tab) == "Reds: kick the ball" and tab.is_visible("4 kicks left")
  tab.double_click("Go back")
  wait(2s)
  expect heading(tab) == "Reds: move a child"
}
