import ./field { Gluing }
import ./helpers { arrange, at }

// The page plays both teams, and every move that it chooses has to be allowed.
fn goals_in(attacks: Int, gluing: Gluing, skill: Skill) -> Int {
  var game = Game(gluing), seed = 0
  while game.attack < attacks {
    seed += 1
    move = choose_move(game, skill, seed)
    expect game.allows(move)
    game.play(move)
  }

  game.goals.size
}

test "the page keeps to the rules, and scores more when it's set to be harder" {
  set_time_limit(120s)
  [easy, fair, hard] = Skill.all.map(skill => Gluing.all.sum(gluing => goals_in(4, gluing, skill)))
    else panic("there are three skills")
  expect easy < fair < hard
}

test "the page takes a shot that goes the long way round" {
  reds = [at(1, 2), at(1, 5), at(9, 0)]
  var game = Game.starting_at(arrange(:twisted_ends, reds, [at(4, 3), at(4, 0), at(4, 5)]))
  skill = each(Skill.all)
  game.play(choose_move(game, skill, 1))
  game.play(choose_move(game, skill, 2))
  expect game.score(:red) == 1 and game.goals[0].shot.seams() > 0
}

// Jo would have a decoy on (10, 2), behind Fern and Gus, so one defender could stop her there.
test "the hard page takes a sure goal, and isn't tempted by its own decoy" {
  set_time_limit(120s)
  reds = [at(9, 1), at(4, 5), at(0, 5)]
  var game = Game.starting_at(arrange(:twisted_sides, reds, [at(4, 6), at(4, 3), at(8, 3)]))
  for seed in 1..=5 { game.play(choose_move(game, :hard, seed)) }
  expect game.score(:red) == 1
}
