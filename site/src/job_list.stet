// The dialog in which to choose a house.
import widgets/dialog
import ./game
import ./jobs { House, Job }

pub view JobList(on.close) {
  fn choose(job: Job) {
    on.close()
    if job != game.job or game.is_over { game.begin(job) }
  }

  <dialog.Dialog aria-label="Jobs" on.close={on.close()}>
    <h2>"Jobs"</h2>
    <ul class="list">
      for house in House.all {
        <li>
          <div>{house.address} <small>{house.band}</small></div>
          if game.best_at(house) is some(best) {
            <span class="badge" class.success={best == 100}>"Best {best}"</span>
          }
          <button aria-label="Go to {house.address}" on.click={choose(:house(house))}>"Go"</button>
        </li>
      }
      <li>
        <div>"A call-out" <small>"A frame at random"</small></div>
        <button aria-label="Go to a call-out" on.click={choose(game.any_call_out())}>"Go"</button>
      </li>
    </ul>
    <footer>
      <button
        on.click={
          on.close()
          game.begin(game.job)
        }
      >
        "Start this job again"
      </button>
      <button class="primary" on.click={on.close()}>"Close"</button>
    </footer>
  </dialog.Dialog>
}
