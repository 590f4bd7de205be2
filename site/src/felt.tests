test "a strip at the end of an edge stays on that edge" {
  expect strip_at(3) == Stretch { first: 2, last: 4 }
  expect strip_at(6) == Stretch { first: 4, last: 6 }
  expect strip_at(7) == Stretch { first: 7, last: 9 }
}

test "felt fills three millimeters, however many layers there are" {
  var felt = Felt(2)
  felt.lay(10)
  felt.lay(12)
  expect rim.spots[8..15].map(spot => felt.narrow(spot, 5)) == [5, 2, 2, 2, 2, 2, 5]
  expect felt.narrow(10, 1) == 0
}

test "peeling gives a strip back, and leaves the others" {
  var felt = Felt(2)
  felt.lay(10)
  felt.lay(20)
  expect felt.spare() == 0
  felt.peel(11)
  expect felt.spare() == 1 and felt.strips == [strip_at(20)]
}
