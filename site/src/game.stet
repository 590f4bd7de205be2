// The job in hand. Every change to it goes through `make`.
import ./fitting { Move }
import ./jobs { Job }

pub var job = Job.house(:alder)
pub var work = Job.house(:alder).start()

pub live is_on_bench = @work.stage == :on_bench

// Returns false if the rules don't allow the move.
pub fn make(move: Move) -> ignorable Bool { @work.make(move) }
