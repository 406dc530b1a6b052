// Picking a child and making their run, by the mouse, the keys and a finger.
import test_tabs { css, wait }
import ./rules/game { Move }
import ./rules/history { History }
import ./rules/position { Run }
import ./situations { jos_pass }
import ./steps {
  caption, choose, click_square, heading, hover_square, open_match, open_page, pixels, run_to,
  stands_on, start_with_friend, tap_square,
}

with test_tabs

test "a turn is played by clicking on the field or on its copies" {
  tab = start_with_friend("Klein bottle")
  expect heading(tab) == "Reds: move a child"

  // Jo is on (9, 1), so her upside-down copy to the left is on (-2, 5).
  click_square(tab, -2, 5)
  click_square(tab, -1, 3)
  expect stands_on(tab, "jo", 10, 3) and heading(tab) == "Reds: kick the ball"
  hover_square(tab, 3, 3)
  expect caption(tab) == "This kick is intercepted by Lina."
  hover_square(tab, 10, 3)
  expect caption(tab) == "This kick crosses 1 seam and reaches Jo."
  click_square(tab, 10, 3)
  expect heading(tab) == "Blues: place a defender" and tab.is_visible("3 kicks left")
}

test "the far corner of the copies can be clicked once they're all in view" {
  tab = start_with_friend("Cross-cap")
  tab.click("See all copies")

  // Gus is on (2, 5), and the copy at the bottom right is turned right round.
  click_square(tab, 19, 8)
  click_square(tab, 21, 7)
  expect stands_on(tab, "gus", 0, 6)
}

test "a click that can't be a move is explained, and moves nobody" {
  tab = start_with_friend("Doughnut")
  click_square(tab, 3, 0)
  expect caption(tab) == "Pick a child first."
  tab.click("Gus")
  for (x, y, why) in [
    (1, 3, "Fern has the ball, and can't run with it."),
    (4, 3, "Lina is on the other team."),
    (5, 5, "No goal-hanging! Nobody may stand in the box."),
    (8, 1, "That's too far for Gus."),
  ] {
    click_square(tab, x, y)
    expect caption(tab) == why and stands_on(tab, "gus", 2, 5)
  }
}

test "a double click makes the run, and doesn't kick as well" {
  tab = start_with_friend("Klein bottle")
  tab.set_reduced_motion(each(false, true))
  tab.click("Jo")
  hover_square(tab, 10, 3)
  tab.double_click(css(".frame"))
  wait(3s)
  expect stands_on(tab, "jo", 10, 3) and heading(tab) == "Reds: kick the ball"
}

test "a run can be undone" {
  tab = start_with_friend("Doughnut")
  run_to(tab, "Gus", 1, 5)
  expect stands_on(tab, "gus", 1, 5)
  choose(tab, "Undo run")
  expect stands_on(tab, "gus", 2, 5) and heading(tab) == "Reds: move a child"
}

test "a click just inside a square runs to that square" {
  tab = start_with_friend("Klein bottle")
  tab.click("Jo")
  (x, y) = pixels(tab, 10, 3)
  top_edge = (y + pixels(tab, 10, 2).1) / 2.0
  tab.point_at(css(".frame"), x, top_edge + 0.2)
  expect caption(tab) == "Jo can take a pass here, and would have 2 shots."
  tab.pointer_down()
  tab.pointer_up()
  wait(2s)
  expect stands_on(tab, "jo", 10, 3)
}

test "all round a square's corners, a click makes the run that was previewed" {
  set_time_limit(120s)
  tab = start_with_friend("Klein bottle")
  tab.set_reduced_motion(true)
  if each(false, true) { tab.click("See all copies") }

  // Gus can run to all four squares at each of these. One is on a seam, and one is in a copy.
  (column, row) = each((3, 4), (0, 5), (2, 8))
  (above, below) = (pixels(tab, column - 1, row - 1), pixels(tab, column, row))
  for (dx, dy) in [(-0.05, -0.05), (0.05, -0.05), (-0.05, 0.05), (0.05, 0.05)] {
    tab.click("Gus")
    tab.point_at(css(".frame"), (above.0 + below.0) / 2.0 + dx, (above.1 + below.1) / 2.0 + dy)
    shown = tab.attribute(css(".trial .gus"), "transform")
    tab.pointer_down()
    tab.pointer_up()
    expect tab.attribute(css("#children .gus"), "transform") == shown
    choose(tab, "Undo run")
  }
}

test "a turn can be played with the keys, whose cursor crosses a twisted seam" {
  tab = start_with_friend("Klein bottle")
  tab.press_in("Jo", "enter")
  for key in ["right", "right", "right", "enter"] { tab.press(key) }
  wait(2s)
  expect stands_on(tab, "jo", 1, 5) and caption(tab) == "This kick reaches Jo."
  tab.press("space")
  wait(2s)
  expect heading(tab) == "Blues: place a defender" and tab.count(css(".landing")) == 0
}

test "on a phone, one tap shows a move and a second makes it" {
  tab = open_page(:phone)
  tab.resize(390, 800)
  expect tab.bounding_box("Kick off").y < 760.0
  tab.tap("Kick off")
  expect not tab.overflows_horizontally(css("html"))
  tap_square(tab, 9, 1)
  tap_square(tab, 10, 1)
  tap_square(tab, 10, 3)
  expect stands_on(tab, "jo", 9, 1)
  expect caption(tab) == "Jo can take a pass here, and would have 2 shots. Tap again to do it."
  tap_square(tab, 10, 3)
  expect stands_on(tab, "jo", 10, 3)
  tap_square(tab, 10, 3)
  expect heading(tab) == "Reds: kick the ball"
}

test "on a phone, both of a run's sentences show, and leave the true field clear" {
  set_time_limit(120s)
  (across, down) = each((320, 568), (360, 640), (360, 740), (390, 800), (667, 375), (800, 380))
  moves = jos_pass + [Move.run(Run { child: :ravi, dx: 2, dy: 2 })]
  tab = open_match(History { gluing: :plain, skill: none, moves })
  tab.resize(across, down)
  tap_square(tab, 2, 5)
  tap_square(tab, 1, 5)
  expect caption(tab)
    == "With Gus here, Jo has no shot. Gus can take a pass here, and would have 1 shot."
      + " Tap again to do it."

  (words, frame) = (tab.bounding_box(css(".caption p")), tab.bounding_box(css(".frame")))
  bottom_seam = (pixels(tab, 0, 6).1 + pixels(tab, 0, 7).1) / 2.0
  expect words.y >= bottom_seam and words.y + words.height <= frame.y + frame.height
  expect words.x >= 0.0 and words.x + words.width <= F64(across)
  expect not tab.overflows_horizontally(css(".caption p"))
}
