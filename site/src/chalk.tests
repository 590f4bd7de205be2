import ./door { Position }
import ./rim { Stretch }

// Along its top, this frame needs 0, 1, 2, 3, 4, 5 and 6 shavings.
fn sloping_frame() -> Frame {
  var outline: [Position; spot_count] = [0; spot_count]
  for spot in 1..=6 { outline[spot] = 5 - 10 * spot }
  Frame { outline }
}

test "marks round down to 1, 2 or 4 lines" {
  chalk = Chalk.rub(Door(), sloping_frame())
  expect rim.spots[..7].map(spot => chalk.lines_left(Door(), spot)) == [0, 1, 2, 2, 4, 4, 4]
}

test "a shaving takes a line off, and one with no line to take is a guess" {
  var door = Door()
  chalk = Chalk.rub(door, sloping_frame())
  for _ in 0..2 { door.plane(Stretch { first: 0, last: 5 }) }
  expect rim.spots[..7].map(spot => chalk.lines_left(door, spot)) == [0, 0, 0, 0, 2, 2, 4]
  expect rim.spots[..7].map(spot => chalk.guesses(door, spot)) == [2, 1, 0, 0, 0, 0, 0]
  expect not chalk.is_fresh(door)
}
