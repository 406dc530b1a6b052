import ./field { Gluing }
import ./game { Game }
import ./helpers { arrange, at }
import ./opponent { choose_move }
import ./pass { kick }
import ./goal

test "a pass that starts in an upside-down copy is drawn upside down" {
  reds = [at(1, 1), at(9, 5), at(9, 1)]
  position = arrange(:twisted_ends, reds, [at(4, 3), at(3, 0), at(3, 6)])
  legs = unroll([kick(position, :left), kick(position.held_by(:gus), :up)])
  expect legs.map(leg => leg.end()) == [Point { x: -2, y: 1 }, Point { x: -2, y: 5 }]
}

test "the legs of an attack join up, and a goal's last one ends between a pair of coats" {
  (gluing, seed) = (each(Gluing.all), each(0..5))
  var game = Game(gluing)
  while game.phase != :attack_over { game.play(choose_move(game, :fair, seed)) }
  legs = unroll(game.passes)
  for i in 1..legs.size { expect legs[i].start() == legs[i - 1].end() }
  expect goal.is_between_coats(gluing.fold(legs[legs.size - 1].end())) == (game.score(:red) == 1)
}
