// The dialog in which to choose a job.
import widgets/dialog
import ./game
import ./jobs { House, Job }
import ./rating { Rating }
import ./stars { Stars }

pub view JobList(on.close) {
  live call_outs = game.call_outs()

  fn choose(job: Job) {
    on.close()
    if job != game.job or game.is_over { game.begin(job) }
  }

  <dialog.Dialog aria-label="Jobs" on.close={on.close()}>
    <h2>"Jobs"</h2>
    <ul class="list">
      for house in House.all {
        <Row job={:house(house)} on.go={choose(:house(house))}/>
      }
      <li>
        <div>"A call-out" <small>"A frame at random"</small></div>
        <button aria-label="Go to a call-out" on.click={choose(game.any_call_out())}>"Go"</button>
      </li>
    </ul>
    <ByNumber on.go={choose(value)}/>
    if not @call_outs.is_empty() {
      <h3>"Your call-outs"</h3>
      <ul class="list" id="call-outs">
        for number in @call_outs row_height 60 {
          <Row job={:call_out(number)} on.go={choose(:call_out(number))}/>
        }
      </ul>
    }
    <footer>
      <button
        on.click={
          on.close()
          game.begin(game.job)
        }
      >
        "Start this job again"
      </button>
      <button class="primary" on.click={on.close()}>"Close"</button>
    </footer>
  </dialog.Dialog>
}

view ByNumber(on.go: Job) {
  var typed = ""
  var is_refused = false

  fn go() {
    if jobs.typed_call_out(@typed) is some(job) { return on.go(job) }
    @is_refused = true
    Window.scroll_into_view("refusal")
  }

  <form on.submit={go()}>
    <label for="number">"Call-out number"</label>
    <input
      id="number"
      inputmode="numeric"
      autocomplete="off"
      aria-invalid={@is_refused}
      aria-describedby="refusal"
      value={edit @typed}
      on.input={@is_refused = false}
    />
    <button aria-label="Go to that call-out">"Go"</button>
    <p id="refusal" class="danger" role="alert">
      if @is_refused { "Enter a number from 1 to {jobs.last_call_out}." }
    </p>
  </form>
}

view Row(job: Job, on.go) {
  live par = job.par().strokes

  <li>
    <div>{job.address()} <small><b>"Par {@par}"</b> " · {job.theme().band}"</small></div>
    if game.best_at(job) is some(best) {
      <span class="best">
        <span class="badge" class.success={best.score == 100}>{described(best)}</span>
        <Stars earned={best.stars(@par)}/>
      </span>
    }
    <button aria-label="Go to {job.address()}" on.click={on.go()}>"Go"</button>
  </li>
}

fn described(best: Rating) -> Text {
  strokes = best.strokes else return "Best {best.score}"
  "Best {best.score} in {strokes}"
}
