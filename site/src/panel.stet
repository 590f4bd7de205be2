// The column beside the scene, which describes the job and holds its controls.
import icons { Icon }
import ./advice
import ./game
import ./hand
import ./meter { Meter }
import ./speakers
import ./toolbox { Toolbox }

pub view Panel() {
  <aside>
    <header>
      <h1>"Plane the Basement Door"</h1>
      <button
        class="icon ghost"
        aria-label="Sound"
        aria-pressed={speakers.status == :on}
        disabled={speakers.status == :unavailable}
        on.click={speakers.toggle()}
      >
        <Icon name={if speakers.status == :on { icons.volume_2 } else { icons.volume_x }}/>
      </button>
    </header>
    if speakers.status == :unavailable {
      <p class="alert warning">"This browser can't play the band here, so go by the meters."</p>
    }
    <hgroup>
      <h2>{game.job.address()}</h2>
      <p><strong>{game.job.theme().band}</strong> " are rehearsing. {game.job.story()}"</p>
    </hgroup>
    <Meter/>
    <div class="advice" role="status">
      <strong id="verdict">{advice.verdict(game.work)}</strong>
      <p id="tip">{advice.tip(game.work).words}</p>
    </div>
    <Toolbox/>
    <button class="primary" on.click={hand.carry_door()}>
      if game.is_on_bench {
        <Icon name={icons.door_closed}/> "Try it in the frame"
      } else {
        <Icon name={icons.arrow_right}/> "Take it to the bench"
      }
    </button>
  </aside>
}
