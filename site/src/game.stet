// The job in hand. Every change to it goes through `make` or `begin`.
import json
import storage
import widgets/dialog
import ./fitting { Move }
import ./hand
import ./jobs { House, Job }
import ./progress { Progress }
import ./rim { Stretch }
import ./soundtrack
import ./welcome

// Earlier versions saved in `:local`. What they left there stands in until the first move.
var earlier = json.try_decode<Progress>(Storage.get(:local, "progress") else "") else Progress()

// `:unsent` is the one area that outlasts a crash of the browser.
live saved =
  storage.slot("progress", @earlier, area: :unsent, on.outside_change: hand.put_down_tools())

pub live job = @saved.value.job
pub live work = @saved.value.work()
pub live leaks = @work.leaks()
pub live is_on_bench = @work.stage == :on_bench
pub live is_over = @work.stage == :signed_off

pub live strokes: List<Stretch> =
  @saved.value.moves.filter_map(move => if move is :plane(stroke) { some(stroke) } else { none })

pub fn best_at(house: House) -> Int? { @saved.value.best_at(house) }

// Returns false if the rules don't allow the move.
pub fn make(move: Move) -> ignorable Bool {
  if not @saved.change(it => it.make(move)) { return false }
  soundtrack.sound_out(move, @work)
  welcome.dismiss()
  true
}

// Asks first, if that would throw away a half-planed door.
pub action begin(next: Job) {
  skip if running

  if not @is_over and not @strokes.is_empty() {
    is_sure = await dialog.confirm(
      "Scrap this door?",
      detail: "You've started planing it, and that work will be lost.",
      accept: "Scrap it",
      decline: "Keep working",
      is_destructive: true,
    )
    if not is_sure { return }
  }

  @saved.change(it => it.begin(next))
  hand.put_down_tools()
  welcome.dismiss()
}

pub fn any_call_out() -> Job { :call_out(u16(1 + Random.below(9999))) }

pub fn next_job() -> Job {
  :house(house) = @job else return any_call_out()
  if House.all.get(Int(house) + 1) is some(next) { :house(next) } else { any_call_out() }
}
