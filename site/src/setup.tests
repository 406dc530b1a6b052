import json
import test_tabs { BrowserTab, css, open_tab }
import ./rules/cup { start_of }
import ./rules/helpers { cup_after, miss }
import ./steps { expect_everyone_at, heading, open_match, scores, stage_of_match, start_cup }

with test_tabs

const number_wanted = "Give a cup number from 1 to 9999."

fn chosen(tab: BrowserTab) -> List<Text> { tab.texts(css("[aria-pressed='true']")) }

test "a cup starts from the line-up of its number and gluing, against anyone" {
  (gluing, opponent) = (each(Gluing.all), each("A friend", "Hard"))
  tab = start_cup(title_of(gluing), opponent, "42")
  expect stage_of_match(tab) == "Round 1 of 4" and heading(tab) == "Reds: move a child"
  expect_everyone_at(tab, start_of(gluing, 42, 0, :red))
}

test "the setup opens on the last match's kind, or else on a First to 3" {
  tab = open_tab("/")
  expect chosen(tab).has("First to 3") and tab.count(css("input")) == 0
  for (kind, stage) in [("Cup", "Round 1 of 4"), ("First to 3", "First to 3")] {
    tab.click(kind)
    tab.click("Kick off")
    expect stage_of_match(tab) == stage
    tab.click("New match")
    expect chosen(tab) == ["Klein bottle", "The page", "Easy", kind]
  }
}

test "a new number is filled in whenever the setup opens, and is the one that's played" {
  tab = start_cup("Doughnut", "A friend", "42")
  var seen = Set.of([42])
  for _ in 0..5 {
    tab.click("New match")
    number = read_cup_number(tab.value("Cup number")) else panic("that's no cup number")
    seen.add(number)
    tab.click("Kick off")
    expect_everyone_at(tab, start_of(:plain, number, 0, :red))
  }

  expect seen.size == 6
}

test "anything but a whole number from 1 to 9999 stops a cup from kicking off" {
  tab = open_tab("/")
  tab.click("Cup")
  mistake = each("0", "10000", "1.5", "-3", "", " ", "1e3", "4 2", "ten", "99999999999999999999")
  for mend in ["1", "9999", " 42 ", "First to 3"] {
    tab.type("Cup number", mistake)
    expect tab.is_disabled("Kick off") and tab.is_visible(number_wanted)
    if mend == "First to 3" { tab.click(mend) } else { tab.type("Cup number", mend) }
    expect not tab.is_disabled("Kick off") and not tab.is_visible(number_wanted)
  }
}

test "a match can be resumed, unchanged, while the cup number is wrong" {
  cup = cup_after(:plain, 42, [3, miss, 2])
  tab = open_match(cup)
  tab.click("New match")
  tab.type("Cup number", each("0", "10000", "1.5", "-3", ""))
  tab.click("Resume match")
  expect stage_of_match(tab) == "Round 2 of 4" and scores(tab) == ["1", "1"]
  expect_everyone_at(tab, cup.game().position)
  expect tab.stored(:tab, "match") == json.encode(cup)
}

test "a cup outlasts a reload, and can be resumed, even before its first move" {
  tab = start_cup("Cross-cap", "A friend", "42")
  tab.reload()
  tab.click("New match")
  tab.click("Resume match")
  expect stage_of_match(tab) == "Round 1 of 4"
  expect_everyone_at(tab, start_of(:twisted_both, 42, 0, :red))
}
