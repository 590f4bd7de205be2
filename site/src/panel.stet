// The column beside the scene, which describes the job and holds its controls.
import ./advice
import ./carrying
import ./game
import ./meter { Meter }
import ./toolbox { Toolbox }

pub view Panel() {
  <aside>
    <header>
      <h1>"Plane the Basement Door"</h1>
      <h2>{game.job.address()}</h2>
      <p><strong>{game.job.theme().band}</strong> " are rehearsing. {game.job.story()}"</p>
    </header>
    <Meter/>
    <div class="advice" role="status">
      <strong id="verdict">{advice.verdict(game.work)}</strong>
      <p id="tip">{advice.tip(game.work).words}</p>
    </div>
    <Toolbox/>
    <Actions/>
  </aside>
}

// Both buttons keep their places, so that a double click on one can't land on the other.
view Actions() {
  <div class="actions">
    <button
      class.primary={not game.work.is_shut()}
      disabled={game.is_over}
      on.click={carrying.carry_door()}
    >
      if game.is_on_bench { "Try it in the frame" } else { "Take it to the bench" }
    </button>
    <button
      class.primary={game.work.allows(:sign_off)}
      disabled={not game.work.allows(:sign_off)}
      on.click={game.make(:sign_off)}
    >
      "Call it done"
    </button>
  </div>
}
