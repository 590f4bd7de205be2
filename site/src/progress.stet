// What is saved between visits. A door is saved as the moves that were made on it, so that whatever
// is in storage, loading it can only give a door that the rules allow.
import json { Json }
import ./fitting { Fitting, Move }
import ./jobs { House, Job }

pub data Progress {
  job: Job = :house(:alder),
  moves: List<Move> = [],
  best: Map<Text, Int> = Map(),
}

Progress is Json

pub fn Progress.work(self) -> Fitting {
  var work = @job.start()
  for move in @moves { _ = work.make(move) }
  work
}

pub fn Progress.best_at(self, house: House) -> Int? { @best.get(house.name) }

// Returns false if the rules don't allow the move.
pub fn Progress.make(edit self, move: Move) -> Bool {
  after = @work().after(move) else return false
  @moves.push(move)
  if move is :sign_off and @job is :house(house) {
    @best[house.name] = max(after.leaks().quietness(), @best_at(house) else 0)
  }

  true
}

// Starts on a new door.
pub fn Progress.begin(edit self, job: Job) {
  @job = job
  @moves = []
}
