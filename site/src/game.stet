// The job in hand. Every change to it goes through `make`, `undo` or `begin`.
import widgets/dialog
import ./carrying
import ./fitting { Move }
import ./jobs { House, Job }
import ./rating { Rating }
import ./rim { Stretch }
import ./save
import ./soundtrack
import ./welcome

// Whether the door in hand became its job's best, as it was signed off in this tab.
pub var is_new_best = false

// For a new door, or one that was changed in another tab.
pub fn take_up_door() {
  @is_new_best = false
  carrying.start_afresh()
}

pub live job = save.current.job
pub live par = @job.par()
pub live work = save.current.work()
pub live leaks = @work.leaks()
pub live is_on_bench = @work.stage == :on_bench
pub live is_over = @work.stage == :signed_off

// Every pass of the plane that's in the save, even one that took no wood. The strokes that count
// toward par are `work.stroke_count`.
pub live plane_passes: List<Stretch> =
  save.current.moves.filter_map(move => if move is :plane(stroke) { some(stroke) } else { none })

pub fn best_at(place: Job) -> Rating? { save.current.best_at(place) }

pub fn call_outs() -> List<u16> { save.current.call_outs() }

// Returns false if the rules don't allow the move.
pub fn make(move: Move) -> ignorable Bool {
  (is_made, has_new_best) = save.change(it => {
    best_before = it.best_at(it.job)
    is_allowed = it.make(move)
    (is_allowed, it.best_at(it.job) != best_before)
  })

  if not is_made { return false }
  @is_new_best = has_new_best
  soundtrack.sound_out(move, @work)
  welcome.dismiss()
  true
}

// Returns the move that it took back, if any.
pub fn undo() -> Move? {
  if not @work.can_undo { return none }
  move = try save.change(it => it.undo())
  welcome.dismiss()
  move
}

// Asks first, if that would throw away a half-planed door.
pub action begin(next: Job) {
  skip if running

  if not @is_over and not @plane_passes.is_empty() {
    is_sure = await dialog.confirm(
      "Scrap this door?",
      detail: "You've started planing it, and that work will be lost.",
      accept: "Scrap it",
      decline: "Keep working",
      is_destructive: true,
    )
    if not is_sure { return }
  }

  save.change(it => it.begin(next))
  take_up_door()
  welcome.dismiss()
}

pub fn any_call_out() -> Job { :call_out(u16(1 + Random.below(jobs.last_call_out))) }

pub fn next_job() -> Job {
  :house(house) = @job else return any_call_out()
  if House.all.get(Int(house) + 1) is some(next) { :house(next) } else { any_call_out() }
}
