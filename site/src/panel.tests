// What shows together on a phone, upright and sideways.
import test_tabs { BrowserTab, css, open_tab }
import ./rules/game { Move }
import ./rules/helpers { cup_after, miss }
import ./rules/history { History }
import ./rules/position { Run }
import ./situations { jos_turn }
import ./steps { open_match, pixels }

with test_tabs

const screens = [(360, 740), (800, 380)]

// Expects something to be wholly on the screen, and not behind the field's frame.
fn expect_in_view(tab: BrowserTab, selector: Str, screen: (Int, Int)) {
  (box, frame) = (tab.bounding_box(css(selector)), tab.bounding_box(css(".frame")))
  expect box.height > 0.0 and box.y >= 0.0 and box.y + box.height <= F64(screen.1)
  expect box.x >= 0.0 and box.x + box.width <= F64(screen.0)
  expect box.y >= frame.y + frame.height or box.x >= frame.x + frame.width
}

fn expect_match_in_view(tab: BrowserTab, screen: (Int, Int), is_cup: Bool) {
  frame = tab.bounding_box(css(".frame"))
  expect frame.x == 0.0 and frame.y == 0.0 and frame.height <= F64(screen.1)

  // The whole of the true field shows, and the middle of each square just beyond it.
  (low, high) = (pixels(tab, -1, -1), pixels(tab, 11, 7))
  expect low.0 > 0.0 and low.1 > 0.0 and high.0 < frame.width and high.1 < frame.height

  expect_in_view(tab, ".scoreboard", screen)
  if is_cup { expect_in_view(tab, ".cup-card", screen) }
  for button in [
    ".compass .undo",
    ".compass > :nth-child(8)",
    ".runners > :last-child",
    ".controls > button",
    ".controls > small",
  ] {
    if tab.count(css(button)) > 0 { expect_in_view(tab, button, screen) }
  }

  expect tab.count(css(".controls button")) > 0
  for part in ["html", ".panel"] { expect not tab.overflows_horizontally(css(part)) }
}

test "the field, the card and the buttons show together at each stage of a cup's last attack" {
  set_time_limit(120s)
  screen = each(screens)
  cup = cup_after(:twisted_both, 9999, [3, 3, 3, 3, 3, 3, 3, 4])

  // These are the last turn's run and kick, the defenders' turn before it, and full time.
  tab = open_match(History { ..cup, moves: cup.moves[..cup.moves.size - each(0..4)] })
  tab.resize(screen.0, screen.1)
  expect_match_in_view(tab, screen, true)
}

test "the field and the buttons show together at each stage of a First to 3" {
  set_time_limit(120s)
  screen = each(screens)
  moves = jos_turn.moves + [Move.run(Run { child: :gus, dx: 1, dy: 0 }), Move.kick(:up_right)]
  tab = open_match(History { gluing: :plain, skill: none, moves: moves[..each(1, 2, 3, 5)] })

  tab.resize(screen.0, screen.1)
  expect_match_in_view(tab, screen, false)
}

test "the buttons show with the field and the card, before and after staying put" {
  set_time_limit(120s)
  screen = each(screens)

  // Jo gets a clear shot in cup 4, and cup 22 starts with the note that a run is needed.
  moves: List<Move> = [:stay_put, :kick(:up), :stand_firm, :stay_put]
  saved = each(
    History { gluing: :twisted_ends, skill: none, cup: 4, moves: moves[..3] },
    History { gluing: :twisted_ends, skill: none, cup: 4, moves },
    History { gluing: :plain, skill: none, cup: 22 },
  )
  tab = open_match(saved)
  tab.resize(screen.0, screen.1)
  expect_match_in_view(tab, screen, true)
}

test "a match starts with its score in view, however far the setup was scrolled" {
  set_time_limit(120s)
  (screen, kind) = (each(screens), each("Cup", "First to 3"))
  tab = open_tab("/")
  tab.resize(screen.0, screen.1)
  tab.scroll_by(css(".panel"), 0.0, 2000.0)
  tab.click(kind)
  tab.click("Kick off")
  expect_match_in_view(tab, screen, kind == "Cup")
}

test "a wrong cup number shows with its message and the button that it disables" {
  set_time_limit(120s)
  screen = each(screens[..] + [(1280, 800)])
  tab = open_match(cup_after(:plain, 42, [miss]))
  tab.resize(screen.0, screen.1)
  tab.click("New match")
  tab.type("Cup number", "0")
  var above = 0.0
  for part in ["input", "[role='alert']", ".starts .primary"] {
    expect_in_view(tab, part, screen)
    box = tab.bounding_box(css(part))
    expect box.y >= above
    above = box.y + box.height
  }
}
