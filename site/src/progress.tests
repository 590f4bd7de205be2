import random
import ./door { Hinge }
import ./jobs { House }
import ./rim { Edge, Stretch }
import ./support/doors

// A save holds only the moves. If a frame changed, a door that was cut for it would be spoiled.
test "the frames are those that saved doors were cut for" {
  jobs = House.all.map(house => Job.house(house)) + [Job.call_out(77)]
  expect jobs.map(job => job.start().frame.outline.map(position => "{position}").join(" ")) == [
    "-5 -14 -21 -25 -25 -22 -17 28 23 20 16 11 7 3 -2 -6 -10 -14 -19 -23 -27 -32 16 11 8 3 -1 -5 -10 8 6 4 2 0 18 16 -6 -8 -10 -12 -14 -16 -18 -20",
    "-10 -27 -35 -36 -26 -8 18 -36 -32 -28 -24 -20 -15 -10 -6 1 6 13 19 27 32 40 -30 -27 20 23 26 -18 -16 -32 -29 -26 -23 -20 -17 -14 -11 -8 -5 -2 1 4 7 10",
    "20 -41 -38 -35 -32 -29 -26 50 37 25 15 6 -2 -9 -15 -18 -21 -23 -22 -21 -19 -16 22 14 5 -4 -12 -21 -30 0 -5 -10 -15 -20 -24 -27 -31 -33 -36 -38 -39 -40 -41 -42",
    "-30 -22 -14 -7 1 9 16 16 6 -3 -10 -14 -17 -18 -16 -13 -8 -1 9 20 33 48 -46 -42 -38 -33 -25 -17 -8 -40 -45 -50 -54 -56 -57 -57 -56 -53 -49 -44 -38 -30 -21 -12",
    "-12 -38 -55 -65 -65 -58 -42 22 29 33 37 38 38 36 32 27 19 11 0 -12 -26 -42 16 1 -12 -24 -31 -36 -40 -40 -43 -46 -49 -51 -52 -53 -54 -53 -4 -6 -49 -46 -43 -40",
    "-23 -41 -50 -52 -44 -29 -6 22 21 20 17 16 14 13 10 10 9 7 6 5 4 2 -10 -14 -16 -17 -13 -7 0 15 14 13 -12 -13 -14 -15 -17 -17 -18 -19 -20 -20 -21 -23",
  ]
}

fn any_move(edit rng: random.Rng) -> Move {
  edge = Edge.all[rng.below(4)]
  moves: List<Move> = [
    :take_down,
    :hang,
    :plane(Stretch { first: edge.first, last: edge.last }),
    :shim(Hinge.all[rng.below(2)], rng.below(5)),
    :chalk,
    :lay_felt(rng.below(7)),
    :peel_felt(rng.below(7)),
    :sign_off,
  ]

  moves[rng.below(moves.size)]
}

// The model keeps a copy of the door from before each move, and throws them all away whenever wood
// or chalk is used, or the door is signed off or replaced.
test "Undo goes back through the doors since the last stroke or chalking, and no further" {
  var rng = random.new(each(0..4))
  var game = Progress(), earlier = List<Fitting>(), undone = 0, finished = 0
  for _ in 0..1500 {
    (before, bests) = (game.work(), game.bests)
    if rng.chance(0.2) {
      expected = earlier.pop()
      expect (game.undo() is none) == (expected is none)
      expect game.work() == (expected else before) and game.bests == bests
      if expected is not none { undone += 1 }
    } else if before.stage == :signed_off and rng.chance(0.2) {
      game.begin(:house(House.all[rng.below(5)]))
      finished += 1
    } else if game.make(any_move(edit rng)) {
      now = game.work()
      is_spent = now.door.cuts != before.door.cuts or now.chalk_left != before.chalk_left
      if is_spent or now.stage == :signed_off { earlier.clear() } else { earlier.push(before) }
    }
  }

  expect undone >= 50 and finished >= 1
}

test "a save that was edited by hand can't make Undo reopen a door that's signed off" {
  var game = Progress {
    moves: doors.planed_all_around(6) + [Move.hang, :sign_off, :shim(:upper, 1)],
  }

  expect game.work().stage == :signed_off and game.undo() is none
}

// The page refuses such a stroke, but a tab that missed another's shavings can still save one.
test "Undo takes back a stroke that took no wood, and stops at one that did" {
  stroke = Move.plane(Stretch { first: 1, last: 2 })
  var game = Progress { moves: [Move.take_down] + List.filled(13, stroke) }
  expect game.undo() == stroke and game.undo() is none and game.moves.size == 13
}
