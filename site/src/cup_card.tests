// Cups as the page shows them.
import test_tabs { BrowserTab, becomes_true, css, wait }
import ./rules/cup { start_of }
import ./rules/game { Move }
import ./rules/helpers { attackers_in_a_cup, cup_after, miss }
import ./rules/history { History }
import ./rules/pass { choices }
import ./rules/position { Position }
import ./rules/teams { Child }
import ./steps {
  advice, choose, expect_everyone_at, heading, open_match, scores, stage_of_match, start_cup,
  start_with_friend,
}

with test_tabs

// A row as it's seen, with a dot for an empty cell, and then its total.
fn row_of(tab: BrowserTab, team: Team) -> Text {
  cells = [1, 2, 3, 4].map(round => {
    seen = tab.texts(css(".cup-card .{team.name} td:nth-of-type({round}) [aria-hidden]")).join("")
    if seen.is_empty() { "." } else { seen }
  })

  "{cells.join(" ")} = {tab.texts(css(".cup-card .{team.name} .total")).join("")}"
}

fn rows(tab: BrowserTab) -> List<Text> { [row_of(tab, :red), row_of(tab, :blue)] }

fn is_only_current(tab: BrowserTab, team: Team, round: Int) -> Bool {
  tab.count(css(".cup-card [aria-current]")) == 1
    and tab.count(css(".cup-card .{team.name} td:nth-of-type({round})[aria-current='true']")) == 1
}

fn open_cup(attacks: [Int]) -> BrowserTab { open_match(cup_after(:twisted_ends, 77, attacks)) }

// Makes the first run that's allowed, by the keys, and then loses the ball.
fn lose_the_ball(tab: BrowserTab, start: Position) {
  run = start.runs(start.attackers()).first_where(run => run.dx == 0 and run.dy > 0)
    else panic("no run")
  tab.press_in(run.child.label, "enter")
  for _ in 0..run.dy { tab.press("down") }
  tab.press("enter")
  wait(2s)
  lost = choices(start.after(run)).first_where(pass => not pass.is_on_target())
    else panic("no such kick")
  tab.click(css(".compass [aria-label^='Kick {lost.direction.name.replace("_", " ")}:']"))
  wait(2s)
}

test "eight failed attacks go Reds, Blues, Blues, Reds, twice over, and end in a draw" {
  set_time_limit(120s)
  tab = start_cup("Sideways Klein", "A friend", "5")
  for i, team in attackers_in_a_cup {
    (round, start) = (i / 2 + 1, start_of(:twisted_sides, 5, i / 2, team))
    expect heading(tab) == "{team.label}: move a child" and is_only_current(tab, team, round)
    expect_everyone_at(tab, start)
    lose_the_ball(tab, start)
    expect stage_of_match(tab) == "Round {round} of 4" and tab.is_visible("Cup 5")
    next = attackers_in_a_cup.get(i + 1) else break
    expect advice(tab) == "It's the {next.label}' turn to attack."
      and is_only_current(tab, team, round)
    choose(tab, "Play on")
  }

  expect heading(tab) == "A 0–0 draw" and rows(tab) == ["× × × × = 0", "× × × × = 0"]
  expect tab.texts(css(".controls button")) == ["Play again"]
  tab.click("Play again")
  expect tab.texts(css(".starts button")) == ["Kick off"]
  tab.click("Kick off")
  expect rows(tab) == [". . . . = 0", ". . . . = 0"]
}

test "a cup that's won early leaves its other cells empty, and none of them current" {
  cases: List<(List<Int>, Str, Text, Text)> = [
    ([2, miss, miss, 3, 2], "Reds win 3–0!", "2 3 2 . = 7", "× × . . = 0"),
    ([4, 2, 3, miss, miss], "Blues win 2–1!", "4 × × . = 4", "2 3 . . = 5"),
    ([3, 3, 4, 2, miss, miss, miss], "Reds win 2–2, on kicks!", "3 2 × . = 5", "3 4 × × = 7"),
  ]
  (attacks, result, reds, blues) = each(cases)
  tab = open_cup(attacks)
  expect heading(tab) == result and rows(tab) == [reds, blues]
  expect advice(tab) == "Fetch your coats, or try another gluing."
  expect tab.count(css(".cup-card [aria-current]")) == 0
  expect tab.texts(css(".controls button")) == ["Play again"]
}

test "three goals don't end a cup, and all of eight can be replayed" {
  going_on = open_cup([3; 5])
  expect scores(going_on) == ["3", "2"] and going_on.texts(css(".controls button")) == ["Play on"]

  tab = open_cup([3, 3, 3, 3, 3, 3, 3, 2])
  expect heading(tab) == "Reds win 4–4, on kicks!" and tab.count(css(".goals button")) == 8
  for goal in 1..=8 {
    tab.click(css(".goals button:nth-child({goal})"))
    expect tab.has_text(css(".replay header"), if goal < 8 { "3 kicks" } else { "2 kicks" })
  }
}

test "a screen reader is told what each cell means" {
  cup = cup_after(:plain, 9999, [4, miss, 2])
  tab = open_match(History { ..cup, moves: cup.moves + [Move.play_on] })
  expect tab.texts(css(".cup-card th[scope='col']"))
    == ["Cup 9999", "Round 1", "Round 2", "Round 3", "Round 4", "Kicks"]
  expect tab.texts(css(".cup-card th[scope='row']")) == ["Reds", "Blues"]
  expect tab.texts(css(".cup-card .red .sr-only"))
    == ["Goal in 4 kicks", "Not finished, current attack", "Not played", "Not played"]
  expect tab.texts(css(".cup-card .blue .sr-only"))
    == ["No goal", "Goal in 2 kicks", "Not played", "Not played"]
}

test "the card changes only once the ball stops" {
  (kicks, row) = each((3, "3 . . . = 3"), (miss, "× . . . = 0"))
  var cup = cup_after(:plain, 8, [kicks])
  some(:kick(direction)) = cup.moves.pop() else panic("an attack ends with a kick")
  tab = open_match(cup)
  tab.set_frame_rate(60)
  tab.click(css(".compass [aria-label^='Kick {direction.name.replace("_", " ")}:']"))
  wait(300ms)
  expect row_of(tab, :red) == ". . . . = 0"
  wait(2s)
  expect row_of(tab, :red) == row
}

test "a First to 3 has no card" {
  expect start_with_friend("Doughnut").count(css("table")) == 0
}

// The Reds stand firm until the page's attack is over.
fn let_the_page_attack(tab: BrowserTab) {
  choose(tab, "Play on")
  while not tab.is_visible("Attack over") {
    expect becomes_true(10s, () => heading(tab) != "The Blues are thinking…")
    expect heading(tab) != "Reds: move a child"
    if tab.is_visible("Stand firm") { choose(tab, "Stand firm") }
  }
}

test "the page makes the second and third attacks, and a reload in the fourth changes nothing" {
  set_time_limit(120s)
  tab = start_cup("Cross-cap", "Hard", "42")
  lose_the_ball(tab, start_of(:twisted_both, 42, 0, :red))
  for round in [1, 2] {
    let_the_page_attack(tab)
    wait(10s)
    expect is_only_current(tab, :blue, round) and tab.is_visible("Play on")
  }

  // Fern passes to Jo, and the page answers.
  choose(tab, "Play on")
  expect_everyone_at(tab, start_of(:twisted_both, 42, 1, :red))
  tab.press_in("Jo", "enter")
  for key in ["down", "enter"] { tab.press(key) }
  wait(2s)
  choose(tab, "Kick up left: to Jo")
  expect becomes_true(10s, () => heading(tab) == "Reds: move a child")

  (children, card) = (places(tab), rows(tab))
  tab.reload()
  expect places(tab) == children and rows(tab) == card and is_only_current(tab, :red, 2)
  expect tab.is_visible("3 kicks left") and tab.is_visible("Cup 42")
  expect stage_of_match(tab) == "Round 2 of 4"
}

fn places(tab: BrowserTab) -> List<Text?> {
  Child.all.map(child => tab.attribute(css("#children .{child.name}"), "transform"))
}

test "the same cup in another tab, against a friend, has the same four line-ups" {
  set_time_limit(120s)
  first = start_cup("Cross-cap", "Hard", "42")
  tab = start_cup("Cross-cap", "A friend", "42")
  expect places(tab) == places(first)
  for i, team in attackers_in_a_cup[..7] {
    start = start_of(:twisted_both, 42, i / 2, team)
    expect_everyone_at(tab, start)
    lose_the_ball(tab, start)
    choose(tab, "Play on")
  }

  expect rows(first) == [". . . . = 0", ". . . . = 0"]
}
