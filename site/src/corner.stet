// The buttons in the corner of the scene, which stay in sight on any screen.
import icons { Icon }
import ./game
import ./gesture
import ./hand
import ./help
import ./job_list { JobList }
import ./outline { Point }
import ./speakers { Status }
import ./undo

table sound_label(status: Status) -> Str {
  :off         => "Turn sound on"
  :on          => "Mute"
  :unavailable => "No sound in this browser"
}

pub view Corner() {
  var shows_jobs = false

  fn show_jobs() {
    hand.interrupt(:dialog)
    @shows_jobs = true
  }

  <div class="corner">
    <button
      aria-label={sound_label(speakers.status)}
      disabled={speakers.status == :unavailable}
      on.click={speakers.toggle()}
    >
      <Icon name={if speakers.status == :on { icons.volume_2 } else { icons.volume_x }}/>
      <span>{sound_label(speakers.status)}</span>
    </button>
    <button aria-label="Jobs" on.click={show_jobs()}>
      <Icon name={icons.clipboard_list}/> <span>"Jobs"</span>
    </button>
    <button class="icon" aria-label="How to play" on.click={help.show()}>
      <Icon name={icons.circle_question_mark}/>
    </button>
    <Undo/>
  </div>
  if @shows_jobs { <JobList on.close={@shows_jobs = false}/> }
}

// Most browsers send no click for a finger that taps while another is down, so the button looks for
// that tap itself. It ignores the click if one does come, but not a key's, which has no count.
view Undo() {
  var second_finger: Point? = none

  fn pixel_of(event: PointerEvent) -> Point { Point { x: event.client_x, y: event.client_y } }

  <button
    aria-label="Undo"
    disabled={not game.work.can_undo}
    on.pointerdown={
      @second_finger = if gesture.is_second_finger(event) { pixel_of(event) } else { none }
    }
    on.pointerup={
      landed = @second_finger else return
      if gesture.is_second_finger(event) and gesture.is_tap_on_button(landed, pixel_of(event)) {
        undo.take_back()
      }
    }
    on.click={if @second_finger is none or event.click_count == 0 { undo.take_back() }}
  >
    <Icon name={icons.undo_2}/> <span>"Undo"</span>
  </button>
}
