// The job in hand. Every change to it goes through `make`, `undo` or `begin`.
import json
import storage
import widgets/dialog
import ./carrying
import ./fitting { Move }
import ./jobs { House, Job }
import ./progress { Progress }
import ./rating { Rating }
import ./rim { Stretch }
import ./soundtrack
import ./welcome

// Earlier versions saved in `:local`. What they left there stands in until the first move.
// It's none if that can't be read.
var earlier: Progress? = if Storage.get(:local, "progress") is some(text) {
  json.try_decode<Progress>(text)
} else {
  Progress()
}

// `:unsent` is the one area that outlasts a crash of the browser.
live saved = storage.slot(
  "progress",
  @earlier else Progress(),
  area: :unsent,
  on.outside_change: take_up_door(),
)

// Whether the door in hand became its job's best, as it was signed off in this tab.
pub var is_new_best = false

fn take_up_door() {
  @is_new_best = false
  carrying.start_afresh()
}

live is_unreadable = @saved.is_unreadable or (@saved.found is none and @earlier is none)

// This lasts from finding the save unreadable until the next move, even one that can't be saved.
pub var has_lost_save = false

task watch_the_save {
  restart on @is_unreadable

  @has_lost_save = @is_unreadable
}

// A tab that missed another's write is about to save over it, and has to tell the player afterward.
fn look_before_saving() {
  was_known = @is_unreadable
  @saved.read_again()
  @has_lost_save = @is_unreadable and not was_known
}

pub live job = @saved.value.job
pub live par = @job.par()
pub live work = @saved.value.work()
pub live leaks = @work.leaks()
pub live is_on_bench = @work.stage == :on_bench
pub live is_over = @work.stage == :signed_off

pub live strokes: List<Stretch> =
  @saved.value.moves.filter_map(move => if move is :plane(stroke) { some(stroke) } else { none })

pub fn best_at(place: Job) -> Rating? { @saved.value.best_at(place) }

pub fn call_outs() -> List<u16> { @saved.value.call_outs() }

// Returns false if the rules don't allow the move.
pub fn make(move: Move) -> ignorable Bool {
  look_before_saving()
  best_before = best_at(@job)
  if not @saved.change(it => it.make(move)) { return false }
  @is_new_best = best_at(@job) != best_before
  soundtrack.sound_out(move, @work)
  welcome.dismiss()
  true
}

// Returns the move that it took back, if any.
pub fn undo() -> Move? {
  if not @work.can_undo { return none }
  look_before_saving()
  move = try @saved.change(it => it.undo())
  welcome.dismiss()
  move
}

// Asks first, if that would throw away a half-planed door.
pub action begin(next: Job) {
  skip if running

  if not @is_over and not @strokes.is_empty() {
    is_sure = await dialog.confirm(
      "Scrap this door?",
      detail: "You've started planing it, and that work will be lost.",
      accept: "Scrap it",
      decline: "Keep working",
      is_destructive: true,
    )
    if not is_sure { return }
  }

  look_before_saving()
  @saved.change(it => it.begin(next))
  take_up_door()
  welcome.dismiss()
}

pub fn any_call_out() -> Job { :call_out(u16(1 + Random.below(jobs.last_call_out))) }

pub fn next_job() -> Job {
  :house(house) = @job else return any_call_out()
  if House.all.get(Int(house) + 1) is some(next) { :house(next) } else { any_call_out() }
}
