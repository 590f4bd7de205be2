import ./door { Hinge }

// Shims the door, shaves each spot until it just clears, and puts felt on what still leaks.
fn fitted_with(job: Job, shims: Shims) -> Fitting {
  var fitting = job.start()
  for hinge in Hinge.all { _ = fitting.make(:shim(hinge, shims.behind(hinge))) }
  expect fitting.make(:take_down)
  for spot in rim.spots {
    for _ in 0..fitting.door.excess(fitting.frame, spot) {
      expect fitting.make(:plane(Stretch { first: spot, last: spot }))
    }
  }

  expect fitting.make(:hang)
  for spot in rim.spots {
    next = min(spot + 1, rim.edge_of(spot).last)
    if fitting.leaks().gaps[spot] > 0 { _ = fitting.make(:lay_felt(next)) }
  }

  fitting
}

fn expect_winnable(job: Job) {
  expect not job.start().is_shut()
  fitting = fitted_with(job, job.crookedness().best_shims)
  expect fitting.leaks().quietness() == 100 and fitting.felt.spare() >= 1
}

test "every house starts too tight, and can be sealed with felt to spare" {
  for house in House.all { expect_winnable(:house(house)) }
}

// These include all the numbers that `game.any_call_out` draws.
test "so can every call-out that a player can be sent on" {
  set_time_limit(120s)
  thousand = each(0..10)
  for number in 1000 * thousand..1000 * (thousand + 1) { expect_winnable(:call_out(u16(number))) }
}

test "so can any other that a save might name" (number: u16) { expect_winnable(:call_out(number)) }

test "the first house leaks where it needs a shim, and at its dent" {
  leaks = Job.house(:alder).start().leaks()
  expect rim.spots.filter(spot => leaks.gaps[spot] > 0) == [7, 8, 9, 10, 11, 22, 23, 34, 35]
}

test "after the first house, felt can't make up for leaving out the shims" {
  for house in House.all[1..] {
    expect fitted_with(:house(house), Shims {}).leaks().quietness() < 100
  }
}

// This player never sees the frame, and only planes off what the chalk shows.
test "three chalkings are enough to shut any house's door without a wasted shaving" {
  job = Job.house(House.all[each(0..5)])
  best = job.crookedness().best_shims
  var fitting = Fitting(job.start().frame, 3, 0)
  for hinge in Hinge.all { _ = fitting.make(:shim(hinge, best.behind(hinge))) }
  gaps_before = fitting.leaks().gaps
  while fitting.make(:chalk) {
    expect fitting.make(:take_down)
    for spot in rim.spots {
      while fitting.chalk is some(chalk) and chalk.lines_left(fitting.door, spot) > 0 {
        expect fitting.make(:plane(Stretch { first: spot, last: spot }))
      }
    }

    expect fitting.make(:hang)
  }

  expect fitting.is_shut() and fitting.leaks().gaps == gaps_before
}

test "a call-out's number can be typed with leading zeros, and spaces around it" {
  for number in 1..=9999 {
    for typed in ["{number}", " 00{number} ", "\t{"0".repeat(30)}{number}\u{a0}"] {
      expect typed_call_out(typed) == Job.call_out(u16(number))
    }
  }
}

// The last two are 7 more than 2^16 and 2^64.
test "anything else is refused" {
  for typed in [
    "", " ", "0", "000", "10000", "-3", "+3", "4.5", "4.0", "cat", "7a", "1 2", "1,000", "1_0",
    "1e3", "0x10", "65543", "18446744073709551623",
  ] {
    expect typed_call_out(typed) is none
  }
}
