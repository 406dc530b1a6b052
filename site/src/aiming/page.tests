// Aiming a kick on the page, by the mouse, a finger, the keys and the kicks' buttons.
import json
import test_tabs { BrowserTab, css, wait }
import ../commentary { forecast }
import ../drawing/plane { Spot }
import ../rules/field { Direction, Point }
import ../rules/game { Move }
import ../rules/history { History }
import ../rules/position { Run }
import ../situations {
  down_right, give_jo_a_shot, jos_pass, jos_turn, open_jos_kick, take_spare_turns, up_right,
}
import ../steps {
  advice, caption, choose, click_spot, click_square, expect_gold_lines, heading, hover_spot,
  hover_square, open_match, stands_on, start_with_friend, tap_spot, tap_square,
}

with test_tabs

const goal_words = "This kick crosses 2 seams and goes between the coats."

fn last_move(tab: BrowserTab) -> Move? {
  (try json.try_decode<History>(try tab.stored(:tab, "match"))).moves.last()
}

// The mouse is off the field.
fn press_on_field(tab: BrowserTab, keys: [Str]) {
  tab.hover(css(".scoreboard"))
  tab.focus(css("#field"))
  for key in keys { tab.press(key) }
  wait(2s)
}

fn expect_jo_still_to_kick(tab: BrowserTab) {
  expect heading(tab) == "Reds: kick the ball"
  expect tab.is_visible("3 kicks left") and tab.is_visible("Go back")
  expect caption(tab) == "Jo has the ball. Choose where to kick it."
  expect_gold_lines(tab, [up_right, down_right])
}

// At a gold line or the goal.

test "a click on a gold line where it comes back over a seam scores, and so does one on the goal" {
  tab = start_with_friend("Klein bottle")
  give_jo_a_shot(tab)
  expect advice(tab) == "Jo can score. Kick along a gold line."

  // One of her shots comes down through (5, 2), and goes in at (6, 3).
  click_square(tab, each(5, 6), 2)
  expect heading(tab) == "Jo scores!"
}

// These are a fifth of a square to either side of a corner that each of Jo's shots passes.
const beside_corners = [
  Spot { x: 5.141, y: 1.859 },
  Spot { x: 4.859, y: 2.141 },
  Spot { x: 5.141, y: 5.141 },
  Spot { x: 4.859, y: 4.859 },
]

test "a click just off a gold line, where it passes a corner, scores" {
  set_time_limit(120s)
  spot = each(beside_corners)
  tab = open_jos_kick()
  hover_square(tab, 5, 1)
  expect caption(tab) == "This kick is intercepted by Pip."
  hover_spot(tab, spot)
  expect caption(tab) == goal_words
  click_spot(tab, spot)
  expect heading(tab) == "Jo scores!"
}

test "two taps just off a gold line, where it passes a corner, score" {
  set_time_limit(120s)
  spot = each(beside_corners)
  tab = open_jos_kick(:phone)
  tap_spot(tab, spot)
  expect caption(tab) == "{goal_words} Tap again to do it."
  tap_spot(tab, spot)
  expect heading(tab) == "Jo scores!"
}

test "all round a corner, a click makes just the kick that pointing there shows" {
  set_time_limit(120s)
  saved = History { ..jos_turn, moves: jos_turn.moves + [Move.stay_put] }

  // A shot passes the first corner, and the second is the ball's own, on a seam.
  corner = each(Spot { x: 5.0, y: 2.0 }, Spot { x: 11.0, y: 3.0 })
  tab = open_match(saved, :still_desktop)
  for (x, y) in [(0.23, -0.23), (0.24, -0.24), (-0.01, -0.01), (-0.01, 0.01), (0.01, 0.01)] {
    spot = corner + Spot { x, y }
    hover_spot(tab, spot)
    shown = caption(tab)
    click_spot(tab, spot)
    if last_move(tab) is some(:kick(direction)) {
      expect shown == forecast(saved.game(), :kick(direction))
    } else {
      expect spot.point() == Point { x: 10, y: 3 }
      expect_jo_still_to_kick(tab)
    }

    tab.store(:tab, "match", json.encode(saved))
    tab.reload()
  }
}

test "a mouse that's left by a gold line after a run shows the shot that a click would make" {
  tab = open_match(jos_turn, :still_desktop)
  tab.click("Gus")
  click_spot(tab, Spot { x: 3.141, y: 6.859 })
  expect stands_on(tab, "gus", 3, 6) and caption(tab) == goal_words
  tab.pointer_down()
  tab.pointer_up()
  expect last_move(tab) == :kick(:down_right)
}

test "a coat isn't the goal, so pointing at one kicks toward it" {
  tab = open_jos_kick()
  for row in [1, 5] {
    hover_square(tab, 6, row)
    expect caption(tab) == "This kick crosses 1 seam and is intercepted by Lina."
  }

  click_square(tab, 6, 1)
  expect heading(tab) == "Lina intercepts"
}

// At the child with the ball.

test "choosing the child with the ball makes no kick, by the mouse, a finger or the keys" {
  set_time_limit(120s)
  tab = open_jos_kick(:phone)
  click_square(tab, 10, 3)
  expect_jo_still_to_kick(tab)
  for _ in 0..2 {
    tap_square(tab, 10, 3)
    expect_jo_still_to_kick(tab)
  }

  press_on_field(tab, ["up", "down", "enter"])
  expect_jo_still_to_kick(tab)
}

test "a kick that comes back is made by the kicker's copy or its button, but not by their square" {
  set_time_limit(120s)
  tab = start_with_friend("Doughnut")
  choose(tab, "Stay put")
  click_square(tab, 1, 3)
  expect heading(tab) == "Reds: kick the ball" and tab.is_visible("4 kicks left")
  expect caption(tab) == "Fern has the ball. Choose where to kick it."

  tab.click("See all copies")
  if each(true, false) { click_square(tab, 1, -4) } else { choose(tab, "Kick up: to Fern") }
  expect heading(tab) == "Blues: place a defender" and tab.is_visible("3 kicks left")
  expect last_move(tab) == :kick(:up)
}

// Across a seam.

test "at the edge, Right passes right, and so does a click on the square across the seam" {
  set_time_limit(120s)
  tab = open_jos_kick()
  if each(true, false) {
    press_on_field(tab, ["right"])
    expect caption(tab) == "This kick crosses 1 seam and reaches Fern."
    expect tab.count(css(".key-cursor[x='0'][y='3']")) == 1
    tab.press("enter")
  } else {
    click_square(tab, 0, 3)
  }

  expect heading(tab) == "Blues: place a defender" and tab.is_visible("2 kicks left")
  expect last_move(tab) == :kick(:right)
}

test "a gold line across the seam still scores" {
  tab = open_jos_kick()
  click_square(tab, 0, 2)
  expect heading(tab) == "Jo scores!" and last_move(tab) == :kick(:up_right)
}

// On the Klein bottle, Jo has the ball on (10, 5), and Gus has run to (2, 1).
fn jo_by_twisted_seam() -> BrowserTab {
  moves: List<Move> = [
    :run(Run { child: :jo, dx: 1, dy: -3 }),
    :kick(:up_left),
    :stand_firm,
    :run(Run { child: :gus, dx: 0, dy: -4 }),
  ]
  tab = open_match(History { gluing: :twisted_ends, skill: none, moves }, :still_desktop)
  expect stands_on(tab, "jo", 10, 5) and stands_on(tab, "gus", 2, 1)
  tab
}

test "Right aims right over a twisted seam" {
  tab = jo_by_twisted_seam()
  press_on_field(tab, ["right"])
  expect caption(tab) == "This kick crosses 1 seam and reaches Gus."
}

test "just the squares that touch the ball's across a twisted seam kick over it" {
  set_time_limit(120s)
  cases: List<(Int, Direction, Str, Str)> = [
    (1, :right, "reaches Gus.", "Blues: place a defender"),
    (2, :up_right, "reaches Fern.", "Blues: place a defender"),
    (0, :down_right, "by Lina.", "Lina intercepts"),
    (5, :left, "by Ravi.", "Ravi intercepts"),
  ]
  (row, direction, ending, outcome) = each(cases)
  tab = jo_by_twisted_seam()
  hover_square(tab, 0, row)
  expect caption(tab).ends_with(ending)
  click_square(tab, 0, row)
  expect heading(tab) == outcome and last_move(tab) == :kick(direction)
}

// By a finger.

test "a second tap makes a kick just if it means the same one as the first" {
  set_time_limit(120s)
  tab = open_jos_kick(:phone)
  for (x, y, words) in [
    (2, 5, "This kick is intercepted by Pip."),  // This is Gus, whom no pass reaches.
    (1, 3, "This kick crosses 1 seam and reaches Fern."),
    (4, 3, "This kick is intercepted by Pip."),  // This is Lina.
  ] {
    tap_square(tab, x, y)
    expect caption(tab) == "{words} Tap again to do it." and last_move(tab) == :stay_put
  }

  tap_square(tab, 2, 5)
  expect heading(tab) == "Pip intercepts"
}

test "a first tap previews the last kick" {
  tab = start_with_friend("Doughnut", :tablet)
  take_spare_turns(tab, 3)
  tap_square(tab, 9, 1)
  tap_square(tab, 10, 3)
  expect caption(tab) == "With Jo here, Fern has no shot. Tap again to do it."
  expect tab.count(css(".plane .shot")) == 0
  tap_square(tab, 10, 3)
  tap_square(tab, 10, 3)
  expect caption(tab)
    == "This kick crosses 1 seam and reaches Jo, which ends the attack. Tap again to do it."
}

test "a square that was tapped for a run isn't aimed at after staying put" {
  tab = start_with_friend("Doughnut", :tablet)
  tab.tap("Jo")
  tap_square(tab, 10, 3)
  tab.tap("Stay put")
  expect heading(tab) == "Reds: kick the ball" and caption(tab) == ""
  tap_square(tab, 10, 3)
  expect caption(tab) == "This kick is intercepted by Lina. Tap again to do it."
}

// By the keys.

test "a key does nothing while Alt or Ctrl is held, and Space makes the kick" {
  set_time_limit(120s)
  tab = open_jos_kick()
  for key in ["alt+up", "ctrl+right"] {
    press_on_field(tab, [key])
    expect caption(tab) == "" and tab.count(css(".key-cursor")) == 0
  }

  press_on_field(tab, ["right", "ctrl+enter"])
  expect caption(tab) == "This kick crosses 1 seam and reaches Fern."
  expect last_move(tab) == :stay_put
  press_on_field(tab, ["space"])
  expect advice(tab) == "Fern has no shot yet. Get ready for the next pass, or stand firm."
}

test "the keys start from the ball while the mouse rests on a kick's button" {
  tab = open_jos_kick()
  tab.hover("Kick up left: cut out")
  tab.focus(css("#field"))
  tab.press("right")
  expect caption(tab) == "This kick crosses 1 seam and reaches Fern."
}

test "the keys preview the last kick" {
  tab = start_with_friend("Doughnut")
  take_spare_turns(tab, 3)
  tab.press_in("Jo", "enter")
  for key in ["right", "down", "down"] { tab.press(key) }
  expect caption(tab) == "With Jo here, Fern has no shot." and tab.count(css(".plane .shot")) == 0
  tab.press("enter")
  wait(2s)
  expect caption(tab) == "This kick crosses 1 seam and reaches Jo, which ends the attack."
}

// By a kick's button.

test "a goal isn't forecast once the focus has moved on to undoing the run" {
  tab = start_with_friend("Klein bottle")
  give_jo_a_shot(tab)
  tab.focus("Kick down right: goal!")
  expect caption(tab) == "This kick crosses 2 seams and goes between the coats."
  tab.press("tab")
  expect tab.is_focused("Undo run") and caption(tab) == ""
}

test "tabbing either way through the kicks previews just the one that has the focus" {
  (from, key) = each(("See all copies", "tab"), ("Undo run", "shift+tab"))
  directions: List<Direction> = if key == "tab" { Direction.all } else { Direction.all.reversed() }
  saved = History { gluing: :twisted_ends, skill: none, moves: jos_pass[..1] }
  tab = open_match(saved)
  tab.focus(from)
  for direction in directions {
    tab.press(key)
    expect caption(tab) == forecast(saved.game(), :kick(direction))
      and tab.count(css(".trail")) == 1
  }

  tab.press(key)
  expect caption(tab) == "" and tab.count(css(".trail")) == 0
}
