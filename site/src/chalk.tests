import test_tabs { css }
import ./rules/field { Gluing }
import ./rules/helpers { long_attack, played }
import ./rules/history { History }
import ./situations { pass_to_jo, take_spare_turns }
import ./steps { choose, hover_square, open_match, run_to, start_with_friend }

with test_tabs

test "a defender's reach is shaded across the seam that they stand by" {
  // Ravi starts on the bottom edge, at (9, 6).
  (gluing, shaded, clear) = each(("Doughnut", 9, 1), ("Sideways Klein", 1, 9))
  tab = start_with_friend(gluing)
  expect tab.count(css(".reach")) == 15
  expect tab.count(css(".reach[x='{shaded}.04'][y='0.04']")) == 1
  expect tab.count(css(".reach[x='{clear}.04'][y='0.04']")) == 0
}

test "each of the eight lanes is marked where the ball would stop" {
  tab = start_with_friend("Doughnut")
  for (tone, place) in [
    ("safe", "1.50 -3.50"),  // Fern's own copies are above and below her.
    ("safe", "1.50 10.50"),
    ("lost", "3.50 3.50"),  // Lina, Pip and Ravi cut these out.
    ("lost", "-1.50 3.50"),
    ("lost", "-1.50 0.50"),
    ("lost", "-1.50 6.50"),
    ("lost", "6.50 -1.50"),  // These hit a coat.
    ("lost", "6.50 8.50"),
  ] {
    expect tab.count(css(".lane.{tone} .end-mark[transform='translate({place})']")) == 1
  }
}

test "a lane that stops beyond the copies is marked on the true field" {
  tab = start_with_friend("Cross-cap")
  tab.click("See all copies")
  expect tab.count(css(".lane .end-mark")) == 8
  for (tone, place, mark) in [
    // This reaches the copy of Gus on (13, 15), which isn't drawn.
    ("safe", "2.50 5.50", "circle"),
    ("safe", "1.50 8.50", "circle"),
    ("lost", "11.50 -6.50", "path"),  // This is in the top row of the copies.
    ("lost", "-1.50 0.50", "path"),
    ("lost", "1.50 0.50", "path"),
    ("lost", "-1.50 3.50", "path"),
    ("lost", "3.50 3.50", "path"),
    ("lost", "-4.50 9.50", "path"),
  ] {
    expect tab.count(css(".lane.{tone} .end-mark[transform='translate({place})'] {mark}")) == 1
  }
}

test "an aimed kick is drawn straight over the copies, and mirrored on the true field" {
  tab = start_with_friend("Klein bottle")
  run_to(tab, "Jo", 9, 0)
  hover_square(tab, 0, 4)
  expect tab.attribute(css(".trail .straight"), "d") == "M1.50 3.50L-1.50 6.50"
  expect tab.attribute(css(".trail .folded"), "d") == "M1.50 3.50L0.00 5.00M11.00 2.00L9.50 0.50"
}

// Whether some kick after a run leaves the runner with the ball, and the attack still going.
fn gets_the_ball(game: Game, run: Run) -> Bool {
  Direction.all.any(direction => {
    next = played(played(game, :run(run)), :kick(direction))
    next.position.holder == run.child and next.phase != :attack_over
  })
}

test "a dot is big just if a pass there would keep the attack going" {
  set_time_limit(120s)
  attack = long_attack(each(Gluing.all), each(0..3))
  for size in 1..attack.moves.size {
    saved = History { ..attack, moves: attack.moves[..size] }
    :run(Run { child, .. }) = attack.moves[size] else continue
    game = saved.game()
    tab = open_match(saved)
    tab.click(child.label)
    runs = game.position.runs(child.team).filter(run => run.child == child)
    reached = Set.of(runs.map(run => game.position.landing(run)))
    big = Set.of(
      runs.filter(run => gets_the_ball(game, run)).map(run => game.position.landing(run))
    )
    expect tab.count(css(".landing")) == reached.size
    expect tab.count(css(".landing.open")) == big.size
    for square in big {
      expect tab.count(css(".landing.open[transform='translate({square.x}.50 {square.y}.50)']"))
        == 1
    }

    tab.close()
  }
}

test "in the last turn, every square that the runner can reach has the small dot" {
  tab = start_with_friend("Doughnut")
  take_spare_turns(tab, 2)
  pass_to_jo(tab)
  choose(tab, "Stand firm")
  tab.click("Gus")
  expect tab.count(css(".landing")) == 33
  expect tab.count(css(".landing.open")) == 0 and tab.count(css(".landing[r='0.09']")) == 33
}
