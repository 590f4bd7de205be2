fn new_door() -> Outline { Outline.of_door(Door()) }

test "spots lie evenly around a new door" {
  corners: List<Spot> = [0, 7, 22, 29, 43]
  expect corners.map(spot => new_door().point(spot).svg())
    == ["20 0", "280 20", "260 600", "0 580", "0 20"]
}

test "a planed spot is drawn four units in for each shaving" {
  var door = Door()
  for _ in 0..2 { door.plane(Stretch { first: 2, last: 3 }) }
  expect Outline.of_door(door).line(Stretch { first: 1, last: 2 })
    == "M 40 0 L 60 0 L 100 8 L 120 8"
}

test "a spot is drawn as far from the frame as its clearance says" (
  leaf: Door,
  frame: Frame,
  spot: Spot,
) {
  out = outward(rim.edge_of(spot))
  between = Outline.of_frame(frame).point(spot).plus(Outline.of_door(leaf).point(spot), times: -1.0)
  expect (between.x * out.x + between.y * out.y).is_near(
    0.4 * F64(leaf.clearance(frame, spot)),
    1e-6,
  )
}
