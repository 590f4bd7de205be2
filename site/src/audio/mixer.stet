// Everything that comes out of the speakers. It runs on the audio thread, and is told what to play
// by signals.
import ../jobs { House }
import ../leaks { Sound }
import ./band { Band }
import ./effects { Effect, Effects }
import ./muffler { Muffler }
import ./songs

pub type Signal = band(House) | leaks(Sound) | effect(Effect) | paused

pub type Mixer { rate: F64, muffler: Muffler, effects: Effects, band: Band? = none }

pub fn Mixer.new(rate: F64) -> Mixer {
  Mixer { rate, muffler: Muffler(rate), effects: Effects(rate) }
}

pub fn Mixer.receive(edit self, signal: Signal) {
  match signal {
    :band(house) => @band = Band(songs.song_at(house), @rate)
    :leaks(sound) => @muffler.let_through(sound)
    :effect(effect) => @effects.play(effect)
    :paused => {
      // The door may have changed by the time that the speakers wake.
      @muffler.fade_in()
      @effects = Effects(@rate)
    }
  }
}

pub fn Mixer.fill(edit self, edit block: [F32]) {
  for edit sample in block {
    music = if edit @band is some(players) { @muffler.next(players.next()) } else { 0.0 }
    sample = F32((music + @effects.next()).clamp(-1.0, 1.0))
  }
}
