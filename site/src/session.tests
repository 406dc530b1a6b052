import json
import test_tabs { BrowserTab, becomes_true, css, wait }
import ./commentary
import ./rules/position { Run }
import ./rules/threats { shots }
import ./situations { jos_pass, pass_to_jo }
import ./steps {
  advice, choose, click_square, heading, open_match, open_page, run_to, scores, stage_of_match,
  stands_on, start, start_with_friend,
}

with test_tabs

fn give_ball_to_page(tab: BrowserTab) {
  run_to(tab, "Gus", 1, 5)
  choose(tab, "Kick right: cut out")
  tab.click("Play on")
  wait(1s)
}

test "the page closes a shot that wraps" {
  tab = start("Klein bottle", "Easy")
  pass_to_jo(tab, then_wait: 0s)
  expect becomes_true(2s, () => tab.count(css(".trail.shot")) == 2)
  expect becomes_true(5s, () => heading(tab) == "Reds: move a child")
  expect tab.count(css(".trail.shot")) == 0
}

test "the page attacks by itself, and its children can't be picked" {
  tab = start("Doughnut", "Hard")
  give_ball_to_page(tab)
  expect heading(tab) == "The Blues are thinking…" and tab.count(css(".controls button")) == 0
  click_square(tab, 2, 5)
  expect tab.count(css(".runner.picked")) == 0
  expect becomes_true(10s, () => heading(tab) == "Reds: place a defender")
  expect tab.is_visible("3 kicks left")
  tab.click("Fern")
  expect tab.count(css(".runner.picked")) == 1
}

test "while the page thinks, the advice says whether it's defending or attacking" {
  tab = start("Doughnut", "Easy")
  choose(tab, "Stay put")
  tab.click("Kick up: to Fern")
  expect becomes_true(2s, () => heading(tab) == "The Blues are thinking…")
  expect advice(tab) == "The page is checking your shots, the long way round too."

  expect becomes_true(5s, () => heading(tab) == "Reds: move a child")
  for button in ["Stay put", "Kick right: cut out"] { choose(tab, button) }
  tab.click("Play on")
  expect becomes_true(2s, () => heading(tab) == "The Blues are thinking…")
  expect advice(tab) == "The page is attacking. You place a defender after each pass."
}

test "the page waits while a new match is considered, and goes on if the old one is resumed" {
  tab = start("Doughnut", "Fair")
  give_ball_to_page(tab)
  tab.click("New match")
  tab.click("A friend")
  wait(5s)
  tab.click("Resume match")
  expect tab.is_visible("4 kicks left")
  expect becomes_true(10s, () => heading(tab) == "Reds: place a defender")
}

test "a match outlasts a reload, even in the page's turn" {
  tab = start("Cross-cap", "Fair")
  give_ball_to_page(tab)
  tab.reload()
  expect becomes_true(10s, () => heading(tab) == "Reds: place a defender")
}

test "at every skill and on every gluing, one of the page's children closes two wrapped shots" {
  // Pip stands between Jo and the goal.
  before = History { gluing: each(Gluing.all), skill: each(Skill.all), moves: jos_pass }
  expect shots(before.game().position).count(shot => shot.seams() > 0) == 2

  tab = open_match(before)
  expect tab.count(css(".trail.shot")) == 2
  expect becomes_true(5s, () => heading(tab) == "Reds: move a child")
  expect tab.count(css(".plane .shot")) == 0
  starts = [("lina", 4, 3), ("pip", 8, 3), ("ravi", 9, 6)]
  expect starts.count(((child, x, y)) => stands_on(tab, child, x, y)) == 2
}

test "a ball that's still rolling doesn't land in the next match" {
  tab = start_with_friend("Doughnut")
  run_to(tab, "Gus", 3, 5)
  tab.click("Kick up: to Fern")
  tab.click("New match")
  choose(tab, "Kick off")
  expect heading(tab) == "Reds: move a child" and stands_on(tab, "gus", 2, 5)
}

test "a saved match that can't be read leaves the first screen" {
  text = each(`{"gluing": "pretzel"}`, `{"gluing": "plain", "cup": 0}`)
  expect open_page(stored: text).is_visible("Kick off")
}

// On the Doughnut, the Reds lose the ball. Then Lina passes to Ravi, who scores.
const blue_goal: List<Move> = [
  :run(Run { child: :gus, dx: -1, dy: 0 }), :kick(:right), :play_on,
  :run(Run { child: :ravi, dx: 1, dy: 2 }), :kick(:left), :stand_firm,
  :run(Run { child: :pip, dx: 1, dy: 0 }), :kick(:up_right),
]

test "a reload keeps the gluing, the friend, the Blues' goal and the latest move" {
  tab = open_match(History { gluing: :plain, skill: none, moves: blue_goal })
  expect heading(tab) == "Ravi scores!" and scores(tab) == ["0", "1"]
  choose(tab, "Play on")
  tab.reload()
  expect heading(tab) == "Reds: move a child" and scores(tab) == ["0", "1"]
  expect stands_on(tab, "fern", 3, 5) and tab.is_visible("Replay goal 1, by Ravi")
  expect tab.stored(:tab, "match")
    == json.encode(History { gluing: :plain, skill: none, moves: blue_goal + [Move.play_on] })
}

test "a match that was saved before there were cups loads as a First to 3, where it left off" {
  tab = open_page(
    stored: `{"gluing":"plain","skill":"hard","moves":[{"run":{"child":"gus","dx":-1,"dy":0}},`
      + `{"kick":"right"},"play_on",{"run":{"child":"ravi","dx":1,"dy":2}},{"kick":"left"},`
      + `"stand_firm",{"run":{"child":"pip","dx":1,"dy":0}},{"kick":"up_right"},"play_on"]}`
  )
  expect stage_of_match(tab) == "First to 3" and scores(tab) == ["0", "1"]
  expect heading(tab) == "Reds: move a child" and stands_on(tab, "fern", 3, 5)
}

test "a saved move that breaks a rule is skipped" {
  moves: List<Move> = [
    :kick(:up),
    :play_on,
    :run(Run { child: :lina, dx: -1, dy: 0 }),
    :run(Run { child: :gus, dx: 3, dy: 0 }),
    jos_pass[0],
  ]
  tab = open_match(History { gluing: :plain, skill: none, moves })
  expect heading(tab) == "Reds: kick the ball" and tab.is_visible("4 kicks left")
  expect stands_on(tab, "lina", 4, 3)
    and stands_on(tab, "gus", 2, 5)
    and stands_on(tab, "jo", 10, 3)
}

// The Reds play as the page would, and the Blues always kick the ball straight up.
fn one_sided_match() -> History {
  var so_far = History { gluing: :twisted_both, skill: none }
  while not so_far.game().is_over() {
    now = so_far.game()
    is_blue_kick = now.team_to_move() == :blue and now.phase is :kicking(_)
    so_far.moves.push(
      if is_blue_kick { :kick(:up) } else { choose_move(now, :fair, so_far.moves.size) }
    )
  }

  so_far
}

test "the third goal wins, and the next match starts from nothing" {
  tab = open_match(one_sided_match())
  expect heading(tab) == "Reds win 3–0!"
    and scores(tab) == ["3", "0"]
    and tab.is_visible("Full time")
  expect tab.count(css(".goals button")) == 3
    and tab.texts(css(".controls button")) == ["Play again"]
  tab.click("Play again")
  expect tab.texts(css(".starts button")) == ["Kick off"]
  tab.click("Kick off")
  expect scores(tab) == ["0", "0"] and tab.count(css(".goals button")) == 0
}

test "a goal isn't lost by a reload while the ball is rolling" {
  moves: List<Move> = blue_goal[..blue_goal.size - 1]
  tab = open_match(History { gluing: :plain, skill: none, moves })
  tab.set_frame_rate(60)
  tab.click("Kick up right: goal!")
  wait(500ms)
  expect scores(tab) == ["0", "0"]
  tab.reload()
  expect scores(tab) == ["0", "1"]
}

test "every kind of move outlasts a reload, however soon it comes" {
  set_time_limit(120s)

  // Each is made after this many moves of `blue_goal`, by a button and then some keys.
  cases: List<(Int, Str, List<Str>, Move)> = [
    (0, "Gus", ["left", "enter"], blue_goal[0]),
    (0, "Stay put", [], :stay_put),
    (1, "Undo run", [], :take_back),
    (1, "Kick right: cut out", [], :kick(:right)),
    (2, "Play on", [], :play_on),
    (5, "Stand firm", [], :stand_firm),
    (5, "Fern", ["up", "enter"], :run(Run { child: :fern, dx: 0, dy: -1 })),
  ]
  (played, button, keys, move) = each(cases)
  var expected = History { gluing: :plain, skill: none, moves: blue_goal[..played] }
  tab = open_match(expected)
  tab.set_frame_rate(60)
  if played == 0 { tab.click("Kick off") }
  tab.press_in(button, "enter")
  for key in keys { tab.press(key) }
  wait(each(0ms, 200ms, 2s))
  tab.reload()
  expected.moves.push(move)
  expect tab.stored(:tab, "match") == json.encode(expected)
  expect heading(tab) == commentary.headline(expected.game())
}

test "staying put and going back each outlast a reload" {
  tab = start_with_friend("Doughnut")
  tab.click("Stay put")
  tab.reload()
  expect heading(tab) == "Reds: kick the ball" and tab.is_visible("4 kicks left")
  tab.click("Go back")
  tab.reload()
  expect heading(tab) == "Reds: move a child" and tab.is_visible("4 kicks left")
}

test "two tabs that play by turns keep a match each" {
  (first, second) = (start("Doughnut", "A friend"), start("Cross-cap", "A friend"))
  choose(first, "Stay put")
  choose(second, "Stay put")
  choose(first, "Kick up: to Fern")
  for _ in 0..2 {
    expect heading(first) == "Blues: place a defender" and heading(second) == "Reds: kick the ball"
    first.reload()
    second.reload()
  }
}
