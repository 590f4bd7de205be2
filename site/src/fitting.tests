import ./door { Position }

// The top needs two shavings from spot 1 to 3, and there's a 4 mm gap at spot 10.
fn awkward() -> Fitting {
  var outline: [Position; spot_count] = [0; spot_count]
  outline[1..4].fill(-15)
  outline[10] = 40
  Fitting(Frame { outline }, 1, 1)
}

fn played(moves: [Move]) -> Fitting {
  var fitting = awkward()
  for move in moves { expect fitting.make(move) }
  fitting
}

const shaving = Move.plane(Stretch { first: 1, last: 3 })

test "the door comes closer to shutting with each shaving" {
  expect awkward().leaks().crack == 4
  expect played([:take_down]).leaks() == leaks.doorless
  expect played([:take_down, shaving, :hang]).leaks().crack == 3
  expect played([:take_down, shaving, shaving, :hang]).is_shut()
}

test "planing is done on the bench, and the rest in the frame" {
  expect not awkward().allows(shaving)
  on_bench = played([:take_down, shaving, shaving])
  expect not on_bench.is_shut()
  moves: List<Move> = [:shim(:upper, 1), :chalk, :lay_felt(10), :sign_off, :take_down]
  expect not moves.any(move => on_bench.allows(move))
}

test "only a shut door is signed off, and nothing changes it afterward" (move: Move) {
  expect not awkward().allows(:sign_off)
  expect not played([:take_down, shaving, shaving, :hang, :sign_off]).allows(move)
}

test "felt narrows a leak until it's peeled off, and runs out" {
  expect played([:lay_felt(9)]).leaks().gaps[10] == 1
  expect not played([:lay_felt(9)]).allows(:lay_felt(30))
  expect played([:lay_felt(9), :peel_felt(10)]).leaks().gaps[10] == 4
}

test "chalk runs out, and isn't wasted on a door that it has just marked" {
  var fitting = Fitting(awkward().frame, 2, 0)
  expect fitting.make(:chalk) and not fitting.make(:chalk)
  expect fitting.chalk_left == 1
  expect not played([:chalk, :take_down, shaving, :hang]).allows(:chalk)
}

test "a shim redraws fresh chalk, and wipes off old chalk" {
  tilted = played([:chalk, :shim(:upper, 1)])
  expect tilted.chalk?.lines_left(tilted.door, 9) == 1
  expect played([:chalk, :take_down, shaving, :hang, :shim(:upper, 1)]).chalk is none
}

test "a stroke counts as one if it takes any wood off, and nothing else counts" {
  var fitting = played([:shim(:upper, 1), :chalk, :lay_felt(10), :peel_felt(10)])
  expect not fitting.make(shaving) and fitting.make(:take_down) and fitting.stroke_count == 0
  for _ in 0..13 { expect fitting.make(shaving) }
  expect fitting.stroke_count == 12
  expect fitting.make(:plane(Stretch { first: 1, last: 4 })) and fitting.stroke_count == 13
}
