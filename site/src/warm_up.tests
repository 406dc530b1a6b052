test "under every gluing, both practice passes cross a seam and find a teammate" {
  passes = practice_passes(each(Gluing.all))
  expect passes.map(pass => pass.ending) == [:received(:gus), :received(:jo)]
  expect passes.all(pass => pass.seams() == 1)
}
