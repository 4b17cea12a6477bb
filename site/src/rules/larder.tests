test "each empty night costs a die, and the third is fatal" {
  var larder = Larder(), strengths = List<Int>()
  for _ in 0..3 {
    larder.sup(4, :modest)
    strengths.push(larder.bodies[4].condition().strength)
  }

  expect strengths == [2, 1, 0]
  larder.add_catch(1, 2)
  expect not larder.can_pass(1, 4)
}

test "one gift clears two empty nights" {
  var larder = Larder()
  larder.sup(4, :modest)
  larder.sup(4, :modest)
  larder.add_catch(1, 1)
  larder.pass(1, 4)
  larder.sup(4, :feast)
  expect larder.bodies[4].condition() == :fed
  expect not larder.can_pass(1, 4)
}

test "what is neither eaten nor stored spoils" {
  var larder = Larder()
  larder.add_catch(2, 6)
  larder.sup(2, :feast)
  expect larder.bodies[2] == Body { food: 1, has_feasted: true }
  expect (larder.caught, larder.eaten, larder.spoiled) == (6, 2, 3)
  larder.sup(2, :modest)
  expect larder.bodies[2] == Body {}
}
