// The stretches of play that page tests start from.
import test_tabs { BrowserTab, wait }
import ./rules/game { Move }
import ./rules/history { History }
import ./rules/position { Run }
import ./steps { Device, choose, open_match, run_to, start_with_friend }

// Under any gluing, Jo runs to (10, 3) and takes Fern's pass left over the seam. She then has two
// shots that wrap, and a pass right to Fern. These are the moves, for a saved match.
pub const jos_pass: List<Move> = [:run(Run { child: :jo, dx: 1, dy: 2 }), :kick(:left)]

// This makes the same moves by the mouse.
pub fn pass_to_jo(tab: BrowserTab, then_wait: Duration = 2s) {
  run_to(tab, "Jo", 10, 3)
  tab.click("Kick left: to Jo")
  wait(then_wait)
}

// These are her two shots, on the Doughnut.
pub const up_right = "M10.50 3.50L17.50 -3.50"
pub const down_right = "M10.50 3.50L17.50 10.50"

// On the Doughnut, the Blues have stood firm after that pass, and the Reds are to move a child.
pub const jos_turn = History { gluing: :plain, skill: none, moves: jos_pass + [Move.stand_firm] }

// The Reds then stay put, so Jo is to kick.
pub fn open_jos_kick(device: Device = :still_desktop) -> BrowserTab {
  tab = open_match(jos_turn, device)
  if device.has_touch { tab.tap("Stay put") } else { choose(tab, "Stay put") }
  tab
}

// Jo is to kick, after a run by Gus that leaves both of her shots clear.
pub fn give_jo_a_shot(tab: BrowserTab) {
  pass_to_jo(tab)
  choose(tab, "Stand firm")
  run_to(tab, "Gus", 3, 5)
}

pub fn score_with_jo(tab: BrowserTab) {
  give_jo_a_shot(tab)
  choose(tab, "Kick up right: goal!")
}

// On the Doughnut, Gus runs to and fro, while Fern kicks up and gets the ball back.
pub fn take_spare_turns(tab: BrowserTab, turns: Int) {
  for turn in 0..turns {
    run_to(tab, "Gus", if turn % 2 == 0 { 3 } else { 2 }, 5)
    choose(tab, "Kick up: to Fern")
    choose(tab, "Stand firm")
  }
}

// Gus has the ball on (1, 5), with two kicks left.
pub fn pass_to_gus_with_fern_on(x: Int, y: Int) -> BrowserTab {
  tab = start_with_friend("Doughnut")
  run_to(tab, "Gus", 1, 5)
  choose(tab, "Kick down: to Gus")
  choose(tab, "Stand firm")
  run_to(tab, "Fern", x, y)
  choose(tab, "Kick up: to Gus")
  choose(tab, "Stand firm")
  tab
}
