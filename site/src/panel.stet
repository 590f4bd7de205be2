// The column beside the scene, which describes the job and holds its controls.
import icons { Icon }
import ./advice
import ./game
import ./hand
import ./help
import ./job_list { JobList }
import ./meter { Meter }
import ./speakers
import ./toolbox { Toolbox }

pub view Panel() {
  var shows_jobs = false

  <aside>
    <header>
      <h1>"Plane the Basement Door"</h1>
      <button
        class="icon ghost"
        aria-label="Sound"
        aria-pressed={speakers.status == :on}
        disabled={speakers.status == :unavailable}
        on.click={speakers.toggle()}
      >
        <Icon name={if speakers.status == :on { icons.volume_2 } else { icons.volume_x }}/>
      </button>
      <button class="icon ghost" aria-label="How to play" on.click={help.show()}>
        <Icon name={icons.circle_question_mark}/>
      </button>
    </header>
    if speakers.status == :unavailable {
      <p class="alert warning">"This browser can't play the band here, so go by the meters."</p>
    }
    <div class="job">
      <div class="address">
        <h2>{game.job.address()}</h2>
        <button class="small" on.click={@shows_jobs = true}>"Jobs"</button>
      </div>
      <p><strong>{game.job.theme().band}</strong> " are rehearsing. {game.job.story()}"</p>
    </div>
    <Meter/>
    <div class="advice" role="status">
      <strong id="verdict">{advice.verdict(game.work)}</strong>
      <p id="tip">{advice.tip(game.work).words}</p>
    </div>
    <Toolbox/>
    <Actions/>
    if @shows_jobs { <JobList on.close={@shows_jobs = false}/> }
  </aside>
}

// Both buttons keep their places, so that a double click on one can't land on the other.
view Actions() {
  <div class="actions">
    <button
      class.primary={not game.work.is_shut()}
      disabled={game.is_over}
      on.click={hand.carry_door()}
    >
      if game.is_on_bench { "Try it in the frame" } else { "Take it to the bench" }
    </button>
    <button
      class.primary={game.work.is_shut()}
      disabled={not game.work.allows(:sign_off)}
      on.click={game.make(:sign_off)}
    >
      "Call it done"
    </button>
  </div>
}
