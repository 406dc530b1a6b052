import test_tabs { css, wait }
import ./commentary { forecast }
import ./rules/game { Move }
import ./rules/history { History }
import ./rules/position { Run }
import ./situations { give_jo_a_shot, jos_pass, take_spare_turns }
import ./steps {
  advice, caption, click_square, heading, open_match, open_page, pixels, stands_on,
  start_with_friend, tap_square,
}

with test_tabs

test "a turn can be played with the keys, whose cursor crosses a twisted seam" {
  tab = start_with_friend("Klein bottle")
  tab.press_in("Jo", "enter")
  for key in ["right", "right", "right", "enter"] { tab.press(key) }
  wait(2s)
  expect stands_on(tab, "jo", 1, 5) and caption(tab) == "This kick reaches Jo."
  tab.press("space")
  wait(2s)
  expect heading(tab) == "Blues: place a defender" and tab.count(css(".landing")) == 0
}

test "on a phone, one tap shows a move and a second makes it" {
  tab = open_page(:phone)
  tab.resize(390, 800)
  expect tab.bounding_box("Kick off").y < 760.0
  tab.tap("Kick off")
  expect not tab.overflows_horizontally(css("html"))
  tap_square(tab, 9, 1)
  tap_square(tab, 10, 1)
  tap_square(tab, 10, 3)
  expect stands_on(tab, "jo", 9, 1)
  expect caption(tab) == "Jo can take a pass here, and would have 2 shots. Tap again to do it."
  tap_square(tab, 10, 3)
  expect stands_on(tab, "jo", 10, 3)
  tap_square(tab, 10, 3)
  expect heading(tab) == "Reds: kick the ball"
}

test "on a phone, both of a run's sentences show, and leave the true field clear" {
  set_time_limit(120s)
  (across, down) = each((320, 568), (360, 640), (360, 740), (390, 800), (667, 375), (800, 380))
  moves = jos_pass + [Move.run(Run { child: :ravi, dx: 2, dy: 2 })]
  tab = open_match(History { gluing: :plain, skill: none, moves })
  tab.resize(across, down)
  tap_square(tab, 2, 5)
  tap_square(tab, 1, 5)
  expect caption(tab)
    == "With Gus here, Jo has no shot. Gus can take a pass here, and would have 1 shot."
      + " Tap again to do it."

  (words, frame) = (tab.bounding_box(css(".caption p")), tab.bounding_box(css(".frame")))
  bottom_seam = (pixels(tab, 0, 6).1 + pixels(tab, 0, 7).1) / 2.0
  expect words.y >= bottom_seam and words.y + words.height <= frame.y + frame.height
  expect words.x >= 0.0 and words.x + words.width <= F64(across)
  expect not tab.overflows_horizontally(css(".caption p"))
}

test "the keys preview the last kick" {
  tab = start_with_friend("Doughnut")
  take_spare_turns(tab, 3)
  tab.press_in("Jo", "enter")
  for key in ["right", "down", "down"] { tab.press(key) }
  expect caption(tab) == "With Jo here, Fern has no shot." and tab.count(css(".plane .shot")) == 0
  tab.press("enter")
  wait(2s)
  expect caption(tab) == "This kick crosses 1 seam and reaches Jo, which ends the attack."
}

test "a first tap previews the last kick" {
  tab = start_with_friend("Doughnut", :tablet)
  take_spare_turns(tab, 3)
  tap_square(tab, 9, 1)
  tap_square(tab, 10, 3)
  expect caption(tab) == "With Jo here, Fern has no shot. Tap again to do it."
  expect tab.count(css(".plane .shot")) == 0
  tap_square(tab, 10, 3)
  tap_square(tab, 10, 3)
  expect caption(tab)
    == "This kick crosses 1 seam and reaches Jo, which ends the attack. Tap again to do it."
}

test "a square that was tapped for a run isn't aimed at after staying put" {
  tab = start_with_friend("Doughnut", :tablet)
  tab.tap("Jo")
  tap_square(tab, 10, 3)
  tab.tap("Stay put")
  expect heading(tab) == "Reds: kick the ball" and caption(tab) == ""
  tap_square(tab, 10, 3)
  expect caption(tab) == "This kick is intercepted by Lina. Tap again to do it."
}

test "a click on a gold line where it comes back over a seam scores, and so does one on the goal" {
  tab = start_with_friend("Klein bottle")
  give_jo_a_shot(tab)
  expect advice(tab) == "Jo can score. Kick along a gold line."

  // One of her shots comes down through (5, 2), and goes in at (6, 3).
  click_square(tab, each(5, 6), 2)
  expect heading(tab) == "Jo scores!"
}

test "a goal isn't forecast once the focus has moved on to undoing the run" {
  tab = start_with_friend("Klein bottle")
  give_jo_a_shot(tab)
  tab.focus("Kick down right: goal!")
  expect caption(tab) == "This kick crosses 2 seams and goes between the coats."
  tab.press("tab")
  expect tab.is_focused("Undo run") and caption(tab) == ""
}

test "tabbing either way through the kicks previews just the one that has the focus" {
  (from, key) = each(("See all copies", "tab"), ("Undo run", "shift+tab"))
  directions: List<Direction> = if key == "tab" { Direction.all } else { Direction.all.reversed() }
  saved = History { gluing: :twisted_ends, skill: none, moves: jos_pass[..1] }
  tab = open_match(saved)
  tab.focus(from)
  for direction in directions {
    tab.press(key)
    expect caption(tab) == forecast(saved.game(), :kick(direction))
      and tab.count(css(".trail")) == 1
  }

  tab.press(key)
  expect caption(tab) == "" and tab.count(css(".trail")) == 0
}
