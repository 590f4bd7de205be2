// Carries signals from the page to the mixer on the audio thread.
import browser
import sound
import ./audio/mixer { Mixer, Signal }

// Tests replace this, to hear what the page plays.
pub port Speakers {
  send(signal: Signal)
}

pub data AudioThread {}

pub AudioThread is Speakers {
  fn send(self, signal: Signal) { post(signal) }
}

pub type Status = off | on | unavailable

pub var status = Status.off

// A browser allows sound only after a click or a key press, so this is made by the first of them.
var context: AudioContext? = none
var outbox: List<Signal> = []

fn post(take signal: Signal) { @outbox.push(signal) }

pub fn toggle() {
  if @status == :unavailable { return }
  if @context is none { @context = new_context() }
  @status = if @context is none { :unavailable } else if @status == :on { :off } else { :on }
}

fn new_context() -> AudioContext? {
  if not window.supports("AudioContext") { return none }
  audio = AudioContext() catch _ { return none }
  audio
}

task feed_mixer {
  run while @context is not none

  audio = @context else return
  rate = audio.sample_rate
  var (node, mixer) = await sound.keep(audio, () => Mixer(rate), Mixer.fill) else {
    @status = :unavailable
    return
  }

  node.connect(audio.destination)
  loop {
    await until not @outbox.is_empty()
    signals = replace(edit @outbox, [])
    await mixer.run((edit it) => {
      for signal in signals { it.receive(signal) }
    })
  }
}

// The band stops while the sound is off, and while the tab is hidden.
task pause_when_unheard {
  run while @context is not none
  restart on @status

  audio = @context else return
  loop {
    was_visible = Window.is_visible()
    is_heard = @status == :on and was_visible
    (if is_heard { await audio.resume() } else { await audio.suspend() }) catch _ {
      @status = :unavailable
    }

    if not is_heard { post(:paused) }

    // Speakers can be slow to wake, and the tab may have been hidden or shown meanwhile.
    if Window.is_visible() == was_visible { await Window.wait_for(["visibilitychange"]) }
  }
}
