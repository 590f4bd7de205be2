import ./door { Hinge, Position }
import ./fitting { Fitting }
import ./jobs { House, Job }
import ./rim { Edge, Stretch }

fn summary(job: Job) -> (Int, Int, Int) {
  found = job.par()
  (found.strokes, found.shims.upper, found.shims.lower)
}

test "the houses and some call-outs have these pars, with these upper and lower shims" {
  expect House.all.map(house => summary(:house(house)))
    == [(6, 2, 0), (11, 0, 4), (12, 3, 0), (14, 0, 4), (23, 4, 1)]
  numbers: List<u16> = [7, 17, 42, 9999]
  expect numbers.map(number => summary(:call_out(number)))
    == [(12, 0, 0), (19, 1, 1), (14, 0, 1), (8, 2, 0)]
}

// The top needs this many shavings at each spot, and the other edges are a perfect fit.
fn strokes_for_top(shavings: [Int], strips: Size) -> Int? {
  var outline: [Position; spot_count] = [0; spot_count]
  for spot, count in shavings { outline[spot] = -10 * count }
  fewest_with(Frame { outline }, Shims {}, strips)
}

test "strokes run across a hollow if there's felt for it, and it's left no more than 3 mm wide" {
  expect strokes_for_top([], 0) == 0
  expect strokes_for_top([2, 0, 0, 0, 2], 0) == 4 and strokes_for_top([2, 0, 0, 0, 2], 1) == 2
  expect strokes_for_top([2, 0, 0, 0, 0, 2], 1) == 4 and strokes_for_top([2, 0, 0, 0, 0, 2], 2) == 2
  expect strokes_for_top([5, 0, 5], 1) == 7 and strokes_for_top([1, -3, 1], 1) == 2
}

test "a gap has no par without felt, or if it's too wide for felt" {
  expect strokes_for_top([-3], 0) is none and strokes_for_top([-3], 1) == 0
  expect strokes_for_top([-4], 4) is none
}

// Lays a strip wherever the search finds one worthwhile, and gives the depths that go with those.
fn lay_felt_for_par(edit work: Fitting) -> List<Int> {
  needs = needs_of(work.frame, work.door.shims) else panic("these shims can't seal it")
  var cuts = List<Int>(), bare_from = 0
  for spot in rim.spots {
    (need, edge) = (needs[spot], rim.edge_of(spot))
    depth = if spot == edge.first { 0 } else { cuts[spot - 1] }
    if spot >= bare_from and need < depth {
      spare = work.felt.spare()
      if need < 0
          or fewest_from(needs, spot + 1, need, bare_from, spare)
            != fewest_from(needs, spot, depth, bare_from, spare) {
        expect work.make(:lay_felt(min(spot + 1, edge.last)))
        bare_from = min(spot + 2, edge.last) + 1
      }
    }

    cuts.push(if spot < bare_from { depth.clamp(need, need + 3) } else { need })
  }

  cuts
}

// Each stroke runs for as long as there's wood to come off.
fn plane_down_to(edit work: Fitting, cuts: [Int]) {
  for first in rim.spots {
    while work.door.cuts[first] < cuts[first] {
      var last = first
      while last < rim.edge_of(first).last and work.door.cuts[last + 1] < cuts[last + 1] {
        last += 1
      }

      expect work.make(:plane(Stretch { first, last }))
    }
  }
}

// The game's own rules judge the door, so this takes nothing on trust from the search.
fn expect_par_can_be_made(job: Job) {
  goal = job.par()
  var work = job.start()
  for hinge in Hinge.all { _ = work.make(:shim(hinge, goal.shims.behind(hinge))) }
  cuts = lay_felt_for_par(edit work)
  expect work.make(:take_down)
  plane_down_to(edit work, cuts)
  expect work.make(:hang) and work.make(:sign_off) and work.door.shims == goal.shims
  expect work.leaks().quietness() == 100 and work.stroke_count == goal.strokes
}

test "every house can be signed off at 100 in par strokes, with the hint's shims" {
  for house in House.all { expect_par_can_be_made(:house(house)) }
}

test "so can every call-out that a player can go to" {
  set_time_limit(120s)
  thousand = each(0..10)
  for number in 1000 * thousand..1000 * (thousand + 1) {
    expect_par_can_be_made(:call_out(u16(number)))
  }
}

test "so can any other that a save might name" (number: u16) {
  expect_par_can_be_made(:call_out(number))
}
