// The job in hand. Every change to it goes through `make`.
import ./fitting { Move }
import ./jobs { Job }
import ./rim { Stretch }
import ./soundtrack
import ./welcome

pub var job = Job.house(:alder)
pub var work = Job.house(:alder).start()
var moves: List<Move> = []

pub live leaks = @work.leaks()
pub live is_on_bench = @work.stage == :on_bench

pub live strokes: List<Stretch> =
  @moves.filter_map(move => if move is :plane(stroke) { some(stroke) } else { none })

// Returns false if the rules don't allow the move.
pub fn make(move: Move) -> ignorable Bool {
  if not @work.make(move) { return false }
  @moves.push(move)
  soundtrack.sound_out(move, @work)
  welcome.dismiss()
  true
}
