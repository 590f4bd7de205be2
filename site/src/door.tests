const snug = Frame { outline: [0; spot_count] }

fn snug_except(spot: Spot, position: Position) -> Frame {
  var outline: [Position; spot_count] = [0; spot_count]
  outline[spot] = position
  Frame { outline }
}

test "a tenth of a millimeter at any one spot keeps the door from fitting" {
  expect Door().fits(snug)
  for spot in 0..spot_count { expect not Door().fits(snug_except(spot, -1)) }
}

test "a shaving takes one millimeter off its own stretch" {
  var door = Door()
  door.plane(Stretch { first: 1, last: 3 })
  door.plane(Stretch { first: 3, last: 4 })
  expect door.cuts[..6] == [0, 1, 1, 2, 1, 0]
  expect door.reach(3) == -20
}

test "the plane stops at the deepest cut, and still shaves the wood beside it" {
  var door = Door()
  for _ in 0..20 { door.plane(Stretch { first: 0, last: 0 }) }
  door.plane(Stretch { first: 0, last: 1 })
  expect door.cuts[..3] == [12, 1, 0]
}

test "excess rounds up and a gap rounds down" {
  positions: List<Position> = [-11, -10, -1, 0, 9, 10, 29]
  expect positions.map(it => Door().excess(snug_except(5, it), 5)) == [2, 1, 1, 0, 0, 0, 0]
  expect positions.map(it => Door().gap(snug_except(5, it), 5)) == [0, 0, 0, 0, 0, 1, 2]
}

test "an upper shim pushes the top toward the latch, and drops the latch side" {
  shims = Shims { upper: 2 }

  // These are level with the upper hinge, and then with the lower one.
  expect shims.shift(9) == 20 and shims.shift(41) == -20
  expect shims.shift(19) == 0 and shims.shift(31) == 0

  // These are the latch ends of the top and the bottom.
  expect shims.shift(6) == -12 and shims.shift(22) == 12
}

test "equal shims slide the door without tilting it" {
  shims = Shims { upper: 3, lower: 3 }
  for spot in 0..spot_count {
    expect shims.shift(spot) == match rim.edge_of(spot) {
      :latch => 30
      :hinge => -30
      else => 0
    }
  }
}
