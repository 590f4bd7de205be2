// The buttons in the corner of the scene, which stay in sight on any screen.
import icons { Icon }
import ./game
import ./hand
import ./help
import ./job_list { JobList }
import ./speakers { Status }

table sound_label(status: Status) -> Str {
  :off         => "Turn sound on"
  :on          => "Mute"
  :unavailable => "No sound in this browser"
}

pub view Corner() {
  var shows_jobs = false

  fn show_jobs() {
    hand.let_go()
    @shows_jobs = true
  }

  <div class="corner">
    <button
      aria-label={sound_label(speakers.status)}
      disabled={speakers.status == :unavailable}
      on.click={speakers.toggle()}
    >
      <Icon name={if speakers.status == :on { icons.volume_2 } else { icons.volume_x }}/>
      <span>{sound_label(speakers.status)}</span>
    </button>
    <button aria-label="Jobs" on.click={show_jobs()}>
      <Icon name={icons.clipboard_list}/> <span>"Jobs"</span>
    </button>
    <button class="icon" aria-label="How to play" on.click={help.show()}>
      <Icon name={icons.circle_question_mark}/>
    </button>
    <button aria-label="Undo" disabled={not game.work.can_undo} on.click={hand.undo()}>
      <Icon name={icons.undo_2}/> <span>"Undo"</span>
    </button>
  </div>
  if @shows_jobs { <JobList on.close={@shows_jobs = false}/> }
}
