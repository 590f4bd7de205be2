fn with_gaps(gaps: [(Spot, Width)], crack: Width = 0) -> Leaks {
  var leaks = Leaks { gaps: [0; spot_count], crack }
  for (spot, width) in gaps { leaks.gaps[spot] = width }
  leaks
}

test "the middle and then the bass join in as a gap widens" {
  expect through(0) == Sound {}
  expect through(1) == Sound { bass: 0, middle: 1, treble: 4 }
  expect through(2) == Sound { bass: 0, middle: 6, treble: 8 }
  expect through(4) == Sound { bass: 12, middle: 16, treble: 16 }
}

test "the ear is loudest at a leak, and hears it around the corner too" {
  leaks = with_gaps([(0, 1)])
  places: List<Spot> = [41, 42, 43, 0, 1, 2, 3, 22]
  expect places.map(spot => leaks.heard(:ear(spot)).treble) == [4, 24, 120, 640, 120, 24, 4, 4]
}

test "the hallway hears every gap alike, and the crack as ten of them" {
  expect with_gaps([(3, 1), (30, 4)]).heard(:hallway) == Sound { bass: 48, middle: 68, treble: 80 }
  expect with_gaps([], crack: 1).heard(:hallway) == Sound { bass: 0, middle: 40, treble: 160 }
}

test "scores run from a sealed door to none at all" {
  expect with_gaps([]).quietness() == 100
  expect with_gaps([(9, 1)]).quietness() == 98
  expect with_gaps([(3, 1), (30, 4)]).quietness() == 85
  expect doorless.quietness() == 1
}
