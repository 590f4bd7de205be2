// What is saved between visits. A door is saved as the moves that were made on it, so that whatever
// is in storage, loading it can only give a door that the rules allow.
import json { Json }
import ./fitting { Fitting, Move }
import ./jobs { Job }
import ./par
import ./rating { Rating }

pub type Progress {
  pub readonly job: Job = :house(:alder),
  pub readonly moves: List<Move> = [],
  bests: Map<Job, Rating> = Map(),
  // Each house's best score, by its name, which is all that earlier versions know of. A new best is
  // written here too, since a tab that still has such a version drops `bests` when it saves.
  house_scores: Map<Text, Int> = Map(),
}
  // Only starting a new door brings wood back, whatever methods are added later.
  claim every method except [begin] { fitting.has_no_more_wood(@work(), old @work()) }
  // No best is ever lost, or gets worse.
  claim every method {
    every job: Job { is_no_worse(@best_at(job), old @best_at(job)) }
  }

pub Progress is Json { house_scores as "best" }

spec fn is_no_worse(later: Rating?, earlier: Rating?) -> Bool {
  was = earlier else return true
  now = later else return false
  if now.score != was.score { return now.score > was.score }
  most = was.strokes else return true
  now.strokes is some(strokes) and strokes <= most
}

pub fn Progress.new() -> Progress { Progress {} }

// The door that these moves leave. A move that isn't allowed does nothing.
spec fn replayed(start: Fitting, moves: [Move]) -> Fitting {
  claim result.frame == start.frame and result.felt.supply == start.felt.supply

  last = moves.last() else return start
  before = replayed(start, moves[..moves.size - 1])
  before.after(last) else before
}

pub fn Progress.work(self) -> Fitting {
  claim never panics
  claim result == replayed(@job.start(), @moves)

  var work = @job.start()
  for done, move in @moves {
    invariant work == replayed(@job.start(), @moves[..done])

    _ = work.make(move)
  }

  work
}

pub fn Progress.best_at(self, job: Job) -> Rating? {
  if @bests.get(job) is some(best) { return best }
  :house(house) = job else return none
  Rating { score: try @house_scores.get(house.name), strokes: none }
}

// The numbers of the call-outs that have a best, lowest first.
pub fn Progress.call_outs(self) -> List<u16> {
  claim every number: u16 {
    result.has(number) == (@best_at(:call_out(number)) is not none)
  }

  claim every i in 1..result.size { result[i - 1] <= result[i] }

  var numbers = List<u16>()
  for job, _ in @bests {
    invariant every number: u16 {
      numbers.has(number) == (@bests.has(:call_out(number)) and not _rest.has(:call_out(number)))
    }

    if job is :call_out(number) { numbers.push(number) }
  }

  numbers.sorted()
}

// Returns false if the rules don't allow the move.
pub fn Progress.make(edit self, move: Move) -> Bool {
  claim result == old @work().allows(move)
  claim if not result { identical(self, old self) }
  claim @job == old @job
  claim if result { some(@work()) == old @work().after(move) }
  claim if result and move is :plane(stroke) {
    fitting.is_planed_once(@work().door, old @work().door, stroke)
  } else {
    @work().door.cuts == old @work().door.cuts
  }

  // Only signing off changes a best. That job's is then this door's score and strokes together,
  // unless the earlier best was as good.
  spec signed = Rating {
    score: (old @work()).leaks().quietness(),
    strokes: (old @work()).stroke_count,
  }

  claim every job: Job {
    earlier = old @best_at(job)
    is_new = result and move is :sign_off and job == @job and not is_no_worse(earlier, signed)
    @best_at(job) == if is_new { some(signed) } else { earlier }
  }

  after = @work().after(move) else return false
  @moves.push(move)
  if move is :sign_off {
    signed_off = after.rating()
    if @best_at(@job).map(best => signed_off.beats(best)) else true {
      @bests[@job] = signed_off
      if @job is :house(house) { @house_scores[house.name] = signed_off.score }
    }
  }

  true
}

// Takes back the last move, and returns it. Returns none if there's none that can be taken back.
pub fn Progress.undo(edit self) -> Move? {
  claim (result is not none) == (old @work()).can_undo
  claim if result is some(move) { old @moves == @moves + [move] } else { identical(self, old self) }
  claim @job == old @job
  claim if (old @moves).is_empty() or (old @work()).stage == :signed_off { result is none }

  // It gives back no wood, stroke or chalking, and changes no best.
  claim @work().door.cuts == old @work().door.cuts
  claim @work().stroke_count == old @work().stroke_count
  claim @work().chalk_left == old @work().chalk_left
  claim every job: Job { @best_at(job) == old @best_at(job) }

  if not @work().can_undo { return none }
  @moves.pop()
}

// Undo takes back any move but a chalking, signing off or a stroke that took wood, and leaves the
// whole game just as it was before. So it can be pressed again for the move before that. Nothing
// calls this. It's a function and not a lemma because a lemma can't make moves.
pub fn make_and_undo(take game: Progress, move: Move) -> Progress {
  require game.work().allows(move)
  spec before = (old game).work()
  spec takes_wood = move is :plane(stroke) and before.door.has_wood_under(stroke)
  claim if takes_wood or move is :chalk | :sign_off {
    some(result.work()) == before.after(move)
  } else {
    result == old game and result.work() == before
  }

  _ = game.make(move)
  _ = game.undo()
  game
}

// Whatever moves are made at a job, the door that they leave doesn't score 100 in fewer strokes
// than that job's par.
pub proof fn no_game_beats_par(game: Progress) {
  require game.work().leaks().quietness() == 100
  claim game.work().stroke_count >= game.job.par().strokes

  par.is_never_beaten(game.work())
}

// Starts on a new door.
pub fn Progress.begin(edit self, job: Job) {
  claim @job == job and @work() == job.start()
  claim every other: Job { @best_at(other) == old @best_at(other) }

  @job = job
  @moves = []
}
