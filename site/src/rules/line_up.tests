import ./threats { lines_to_goal }

test "the teams take turns to attack, and nobody can score with the first kick" {
  attack = each(0..7)
  position = for_attack(each(Gluing.all), attack)
  expect position.attackers() == if attack % 2 == 0 { :red } else { :blue }
  expect lines_to_goal(position).is_empty()
}
