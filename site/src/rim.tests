test "the four edges go once around the door" {
  expect Edge.all.map(edge => edge.last - edge.first + 1) == [columns, rows, columns, rows]
  expect Edge.all.map(edge => around(edge.last, 1)) == [7, 22, 29, 0]
}

test "places count from the top left on every edge" {
  expect Edge.all.map(edge => place_of(edge.first)) == [0, 0, 6, 14]
  expect Edge.all.map(edge => place_of(edge.last)) == [6, 14, 0, 0]
}

test "distance takes the shorter way, even past the first spot" {
  expect distance(1, 43) == 2 and distance(43, 1) == 2 and distance(0, 22) == 22
  expect around(0, -1) == 43
}

test "a stretch can be given from either end, but can't turn a corner" {
  expect Stretch.between(12, 9) == Stretch { first: 9, last: 12 }
  expect Stretch.between(6, 7) is none
}

test "going toward an edge runs along, turns a corner, or crosses over" {
  expect Edge.all.map(side => toward(9, side)) == [8, 9, 10, 41]
  expect toward(6, :latch) == 7 and toward(0, :hinge) == 43 and toward(1, :bottom) == 27
}
