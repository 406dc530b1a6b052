import ./field { Gluing }
import ./helpers { arrange, at }

fn outcome(position: Position, direction: Direction) -> (Int, Ending) {
  pass = kick(position, direction)
  (pass.length, pass.ending)
}

test "the same kick finds a different teammate when the seam is twisted" {
  reds = [at(1, 1), at(9, 1), at(9, 5)]
  blues = [at(4, 3), at(8, 3), at(3, 6)]
  expect outcome(arrange(:plain, reds, blues), :left) == (3, :received(:gus))
  expect outcome(arrange(:twisted_ends, reds, blues), :left) == (3, :received(:jo))
}

test "the first defender beside the ball takes it" {
  position = arrange(:plain, [at(0, 0), at(9, 0), at(0, 4)], [at(7, 0), at(3, 1), at(9, 4)])
  expect outcome(position, :right) == (3, :intercepted(:pip))
}

test "a defender reaches across a seam, by the gluing" {
  reds = [at(0, 0), at(10, 0), at(0, 4)]
  blues = [at(2, 6), at(4, 3), at(8, 3)]
  expect outcome(arrange(:plain, reds, blues), :right) == (2, :intercepted(:lina))
  expect outcome(arrange(:twisted_sides, reds, blues), :right) == (8, :intercepted(:lina))
}

test "a defender beside the receiver wins the ball, but one at their corner doesn't" {
  reds = [at(0, 1), at(3, 1), at(0, 5)]
  expect outcome(arrange(:plain, reds, [at(4, 1), at(8, 3), at(9, 5)]), :right)
    == (3, :intercepted(:lina))
  expect outcome(arrange(:plain, reds, [at(4, 2), at(8, 3), at(9, 5)]), :right)
    == (3, :received(:gus))
}

test "a goal that's guarded in front is open from behind, the long way round" {
  position =
    arrange(each(Gluing.all), [at(1, 2), at(0, 6), at(1, 6)], [at(4, 3), at(3, 0), at(2, 5)])
  expect outcome(position, :right) == (3, :intercepted(:lina))
  expect outcome(position, :left) == (6, :scored)
  expect kick(position, :left).seams() == 1
}

test "a ball can hit a coat, come round to the kicker, or run out" {
  reds = [at(1, 1), at(3, 3), at(3, 4)]
  blues = [at(4, 3), at(6, 6), at(4, 5)]
  expect outcome(arrange(:plain, reds, blues), :right) == (5, :hit_coat)
  expect outcome(arrange(:plain, reds, blues), :up) == (7, :received(:fern))
  expect outcome(arrange(:twisted_sides, reds, blues), :up) == (12, :ran_out)
}

test "each direction goes the way that its name says" {
  direction = each(Direction.all)
  to = Gluing.plain.along(at(3, 3), direction, 1)
  expect (to.x < 3, to.x > 3) == (direction.name.contains("left"), direction.name.contains("right"))
  expect (to.y < 3, to.y > 3) == (direction.name.contains("up"), direction.name.contains("down"))
}
