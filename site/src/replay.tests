import test_tabs { BrowserTab, becomes_true, css, wait }
import ./rules/field { Point }
import ./rules/game { Game, Move }
import ./rules/helpers { play_at_random, safe_moves }
import ./rules/pass { choices }
import ./situations { pass_to_jo, score_with_jo }
import ./steps { choose, heading, open_match, run_to, start_with_friend }

with test_tabs

test "a goal replays as straight lines that join, and can be watched again later" {
  tab = start_with_friend("Klein bottle")
  score_with_jo(tab)
  wait(6s)
  expect tab.texts(css(".replay header p span")) == ["2 kicks, 3 seams, 9 squares"]

  // Jo's shot went up and right, which is down and right in her upside-down copy.
  expect tab.attribute(css(".unrolled .leg:not(.shot)"), "d") == "M1.50 3.50L-0.50 3.50"
  expect tab.attribute(css(".unrolled .shot"), "d") == "M-0.50 3.50L6.50 10.50"
  expect tab.count(css(".visited")) == 3
  expect tab.count(css(".unrolled > [transform='translate(0 0) scale(1 1)'] .fern")) == 1
  expect tab.count(css(".unrolled > [transform='translate(-11 7) scale(1 -1)'] .jo")) == 1
  folded = "M10.50 3.50L11.00 3.00M0.00 4.00L3.00 7.00M3.00 0.00L6.50 3.50"
  expect tab.attribute(css(".inset .shot"), "d") == folded

  tab.click("Watch again")
  expect tab.count(css(".unrolled .leg")) == 1
  choose(tab, "Play on")
  expect tab.count(css(".replay")) == 0 and heading(tab) == "Blues: move a child"
  tab.click("Replay goal 1, by Jo")
  expect tab.is_visible("Jo's goal, unrolled") and tab.is_disabled("Pip")
  tab.click("Close replay")
  expect tab.is_enabled("Pip")
}

test "a child who passed and then ran is on the true field once in the replay" {
  tab = start_with_friend("Klein bottle")
  pass_to_jo(tab)
  choose(tab, "Stand firm")
  run_to(tab, "Fern", 2, 1)
  choose(tab, "Kick up right: goal!")
  wait(6s)
  expect tab.count(css(".unrolled [transform='translate(0 0) scale(1 1)'] .child.fern")) == 1
  expect tab.texts(css(".kick-mark")) == ["F"]
  expect tab.attribute(css(".kick-mark"), "transform") == "translate(1.50 3.50)"
}

// Any run will do, but a kick has to score or keep the attack going.
fn moves_toward_goal(game: Game) -> List<Move> {
  if game.phase is not :kicking(_) { return safe_moves(game) }
  choices(game.position)
    .filter(pass => pass.ending == :scored or (pass.is_on_target() and not game.is_last_turn()))
    .map(pass => Move.kick(pass.direction))
}

// The points of the plane that a child is seen on, measured from the screen.
fn sightings(tab: BrowserTab, child: Child) -> List<Point> {
  view_box = tab.attribute(css(".unrolled"), "viewBox") else panic("there's no replay")
  [left, top, across, down] = view_box.words().list().filter_map(word => word.to_float())
    else panic("a viewBox has four numbers")
  picture = tab.bounding_box(css(".unrolled"))
  scale = min(picture.width / across, picture.height / down)
  tab.bounding_boxes(css(".unrolled .child.{child.name}")).map(box => {
    x = (box.x - picture.x + (box.width - picture.width) / 2.0) / scale
    y = (box.y - picture.y + (box.height - picture.height) / 2.0) / scale
    Spot { x: left + across / 2.0 + x, y: top + down / 2.0 + y }.point()
  })
}

test "during each pass, every child is on their own square of each field that it crosses" {
  set_time_limit(120s)
  gluing = each(Gluing.all)
  saved = play_at_random(gluing, each(0..2), moves_toward_goal, game => game.goals.size == 1)
  legs = unroll(saved.game().passes)
  tab = open_match(saved)
  tab.click(css(".goals button"))
  for i, leg in legs {
    expect becomes_true(5s, () => tab.count(css(".unrolled .leg")) == i + 1)
    crossed = Set.of(leg.tiles(leg.pass.length))
    for child in Child.all {
      seen = sightings(tab, child)
      expect seen.size == crossed.size
      for tile in crossed {
        expect seen.has(gluing.image(leg.pass.position.square_of(child), tile))
      }
    }
  }
}
