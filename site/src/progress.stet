// What is saved between visits. A door is saved as the moves that were made on it, so that whatever
// is in storage, loading it can only give a door that the rules allow.
import json { Json }
import ./fitting { Fitting, Move }
import ./jobs { House, Job }

pub type Progress {
  pub readonly job: Job = :house(:alder),
  pub readonly moves: List<Move> = [],
  best: Map<Text, Int> = Map(),
}
  // Only starting a new door brings wood back, whatever methods are added later.
  claim every method except [begin] { fitting.has_no_more_wood(@work(), old @work()) }

pub Progress is Json

pub fn Progress.new() -> Progress { Progress {} }

// The door that these moves leave. A move that isn't allowed does nothing.
spec fn replayed(start: Fitting, moves: [Move]) -> Fitting {
  last = moves.last() else return start
  before = replayed(start, moves[..moves.size - 1])
  before.after(last) else before
}

pub fn Progress.work(self) -> Fitting {
  claim never panics
  claim result == replayed(@job.start(), @moves)

  var work = @job.start()
  for done, move in @moves {
    invariant work == replayed(@job.start(), @moves[..done])

    _ = work.make(move)
  }

  work
}

pub fn Progress.best_at(self, house: House) -> Int? { @best.get(house.name) }

// Returns false if the rules don't allow the move.
pub fn Progress.make(edit self, move: Move) -> Bool {
  claim result == old @work().allows(move)
  claim if not result { identical(self, old self) }
  claim @job == old @job
  claim if result { some(@work()) == old @work().after(move) }
  claim if result and move is :plane(stroke) {
    fitting.is_planed_once(@work().door, old @work().door, stroke)
  } else {
    @work().door.cuts == old @work().door.cuts
  }

  // Signing off a house's door is the only thing that changes its best score.
  claim every house: House {
    @best_at(house)
      == if result and move is :sign_off and @job == :house(house) {
        some(max(@work().leaks().quietness(), old @best_at(house) else 0))
      } else {
        old @best_at(house)
      }
  }

  after = @work().after(move) else return false
  @moves.push(move)
  if move is :sign_off and @job is :house(house) {
    @best[house.name] = max(after.leaks().quietness(), @best_at(house) else 0)
  }

  true
}

// Starts on a new door.
pub fn Progress.begin(edit self, job: Job) {
  claim @job == job and @work() == job.start()
  claim every house: House { @best_at(house) == old @best_at(house) }

  @job = job
  @moves = []
}
