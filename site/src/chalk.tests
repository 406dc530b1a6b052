import test_tabs { css }
import ./steps { advice, caption, choose, hover_square, run_to, start_with_friend }

with test_tabs

test "a defender's reach is shaded across the seam that they stand by" {
  // Ravi starts on the bottom edge, at (9, 6).
  (gluing, shaded, clear) = each(("Doughnut", 9, 1), ("Sideways Klein", 1, 9))
  tab = start_with_friend(gluing)
  expect tab.count(css(".reach")) == 15
  expect tab.count(css(".reach[x='{shaded}.04'][y='0.04']")) == 1
  expect tab.count(css(".reach[x='{clear}.04'][y='0.04']")) == 0
}

test "each of the eight lanes is marked where the ball would stop" {
  tab = start_with_friend("Doughnut")
  for (tone, place) in [
    ("safe", "1.50 -3.50"),  // Fern's own copies are above and below her.
    ("safe", "1.50 10.50"),
    ("lost", "3.50 3.50"),  // Lina, Pip and Ravi cut these out.
    ("lost", "-1.50 3.50"),
    ("lost", "-1.50 0.50"),
    ("lost", "-1.50 6.50"),
    ("lost", "6.50 -1.50"),  // These hit a coat.
    ("lost", "6.50 8.50"),
  ] {
    expect tab.count(css(".lane.{tone} .end-mark[transform='translate({place})']")) == 1
  }
}

test "a lane that stops beyond the copies is marked on the true field" {
  tab = start_with_friend("Cross-cap")
  tab.click("See all copies")
  expect tab.count(css(".lane .end-mark")) == 8
  for (tone, place, mark) in [
    // This reaches the copy of Gus on (13, 15), which isn't drawn.
    ("safe", "2.50 5.50", "circle"),
    ("safe", "1.50 8.50", "circle"),
    ("lost", "11.50 -6.50", "path"),  // This is in the top row of the copies.
    ("lost", "-1.50 0.50", "path"),
    ("lost", "1.50 0.50", "path"),
    ("lost", "-1.50 3.50", "path"),
    ("lost", "3.50 3.50", "path"),
    ("lost", "-4.50 9.50", "path"),
  ] {
    expect tab.count(css(".lane.{tone} .end-mark[transform='translate({place})'] {mark}")) == 1
  }
}

test "pointing at a run shows the pass and the shots that would follow" {
  tab = start_with_friend("Klein bottle")
  tab.click("Jo")
  expect tab.count(css(".landing.open[transform='translate(10.50 3.50)']")) == 1
  expect tab.count(css(".landing:not(.open)[transform='translate(9.50 2.50)']")) == 1
  hover_square(tab, 10, 3)
  expect caption(tab) == "Jo can take a pass here, and would have 2 shots."
  expect tab.count(css(".trail.safe")) == 1 and tab.count(css(".trail.shot")) == 2
  hover_square(tab, 9, 2)
  expect caption(tab) == "No pass can reach Jo here." and tab.count(css(".trail")) == 0
}

test "an aimed kick is drawn straight over the copies, and mirrored on the true field" {
  tab = start_with_friend("Klein bottle")
  run_to(tab, "Jo", 9, 0)
  hover_square(tab, 0, 4)
  expect tab.attribute(css(".trail .straight"), "d") == "M1.50 3.50L-1.50 6.50"
  expect tab.attribute(css(".trail .folded"), "d") == "M1.50 3.50L0.00 5.00M11.00 2.00L9.50 0.50"
}

test "a defender sees which shots a placement would leave" {
  tab = start_with_friend("Klein bottle")
  run_to(tab, "Jo", 10, 3)
  choose(tab, "Kick left: to Jo")
  expect tab.count(css(".trail.shot")) == 2
  expect advice(tab) == "Jo has 2 shots. Get a defender on or beside each gold line."
  tab.click("Ravi")
  hover_square(tab, 0, 1)
  expect caption(tab) == "With Ravi here, Jo has 1 shot." and tab.count(css(".trail.shot")) == 1
  expect tab.count(css(".reach[x='10.04'][y='5.04']")) == 1
}
