// What the door does to the music: it lets through as much of each range as the leaks say.
import ../leaks { Sound }
import ../volume
import ./parts { Filter }

const top_of_bass = 220.0
const top_of_middle = 900.0

// Even a sealed door lets a faint thump up through the floor.
const through_floor = Sound { bass: 24, middle: 1 }

// A Linkwitz-Riley crossover. Its two halves stay in phase, so turning either down can't make any
// pitch louder, as it could if they had been canceling each other.
type Crossover { first: Filter, low: Filter, high: Filter }

fn Crossover.new(cutoff: F64, rate: F64) -> Crossover {
  filter = Filter(cutoff, rate)
  Crossover { first: filter, low: filter, high: filter }
}

fn Crossover.split(edit self, sample: F64) -> (F64, F64) {
  once = @first.next(sample)
  (@low.next(once.low).low, @high.next(once.high).high)
}

// A volume that glides to its target, since a jump would click.
data Fader { level: F64 = 0.0, target: F64 = 0.0 }

fn Fader.next(edit self, glide: F64) -> F64 {
  @level += (@target - @level) * glide
  @level
}

pub type Muffler {
  lower: Crossover,
  upper: Crossover,
  // The bass skips the upper crossover, so this keeps it in phase with the rest.
  bass_delay: Filter,
  glide: F64,
  bass: Fader = Fader {},
  middle: Fader = Fader {},
  treble: Fader = Fader {},
}

pub fn Muffler.new(rate: F64) -> Muffler {
  Muffler {
    lower: Crossover(top_of_bass, rate),
    upper: Crossover(top_of_middle, rate),
    bass_delay: Filter(top_of_middle, rate),
    glide: 1.0 / (0.07 * rate),
  }
}

pub fn Muffler.let_through(edit self, sound: Sound) {
  @bass.target = volume.amplitude(sound.bass + through_floor.bass)
  @middle.target = volume.amplitude(sound.middle + through_floor.middle)
  @treble.target = volume.amplitude(sound.treble + through_floor.treble)
}

// Each range rises from silence, and not from the level that it had reached.
pub fn Muffler.fade_in(edit self) {
  @bass.level = 0.0
  @middle.level = 0.0
  @treble.level = 0.0
}

pub fn Muffler.next(edit self, sample: F64) -> F64 {
  (bass, rest) = @lower.split(sample)
  (middle, treble) = @upper.split(rest)
  @bass_delay.next(bass).all() * @bass.next(@glide)
    + middle * @middle.next(@glide)
    + treble * @treble.next(@glide)
}
