// The noises of the work itself. They're made in the hallway, so the door doesn't muffle them.
import ./parts { Filter, Noise, Oscillator }

pub type Effect = rasp | shaving(spots: Int) | knock | latch | tap | scribble | pat | chime

// One sound within an effect, whose pitch slides from `from` to `to`. Times are in seconds.
data Burst { delay: F64 = 0.0, length: F64, from: F64, to: F64, level: F64, is_noise: Bool = false }

fn thud(pitch: F64, length: F64, level: F64, delay: F64 = 0.0) -> Burst {
  Burst { delay, length, from: pitch, to: pitch * 0.6, level }
}

fn scrape(from: F64, to: F64, length: F64, level: F64, delay: F64 = 0.0) -> Burst {
  Burst { delay, length, from, to, level, is_noise: true }
}

// A knock or a latch is delayed until the door has been carried to its frame.
fn bursts_of(effect: Effect) -> List<Burst> {
  match effect {
    :rasp => [scrape(1200.0, 2400.0, 0.12, 0.4)]
    :shaving(spots) => {
      length = 0.3 + 0.03 * F64(spots)
      [scrape(1500.0, 6000.0, length, 0.9), scrape(400.0, 900.0, length, 0.7)]
    }
    :knock => [
      thud(150.0, 0.16, 0.4, delay: 0.42),
      scrape(700.0, 300.0, 0.07, 0.9, delay: 0.42),
      thud(170.0, 0.1, 0.2, delay: 0.55),
    ]
    :latch => [
      thud(95.0, 0.25, 0.4, delay: 0.42),
      scrape(3000.0, 2500.0, 0.03, 0.6, delay: 0.45),
      scrape(4500.0, 3500.0, 0.04, 0.8, delay: 0.53),
    ]
    :tap => [thud(620.0, 0.06, 0.25), scrape(2000.0, 1500.0, 0.03, 0.4)]
    :scribble => List.filled_by(4, i => scrape(3000.0, 4500.0, 0.12, 0.3, delay: 0.11 * F64(i)))
    :pat => [scrape(500.0, 250.0, 0.14, 0.9)]
    :chime => List.filled_by(4, i => {
      pitch = parts.frequency_of([72, 76, 79, 84][i])
      Burst { delay: 0.13 * F64(i), length: 1.2, from: pitch, to: pitch, level: 0.09 }
    })
  }
}

data Playing { burst: Burst, filter: Filter, age: F64 = 0.0, tone: Oscillator = Oscillator {} }

fn Playing.next(edit self, hiss: F64, rate: F64) -> F64 {
  @age += 1.0 / rate
  time = @age - @burst.delay
  progress = time / @burst.length
  if not (0.0 < progress < 1.0) { return 0.0 }
  pitch = @burst.from + (@burst.to - @burst.from) * progress
  envelope = @burst.level * min(1.0, time / 0.004) * (1.0 - progress) * (1.0 - progress)
  if not @burst.is_noise { return envelope * @tone.next(pitch / rate) }
  @filter.tune(pitch, rate)
  envelope * @filter.next(hiss).band
}

pub type Effects { rate: F64, playing: List<Playing> = [], noise: Noise = Noise() }

pub fn Effects.new(rate: F64) -> Effects { Effects { rate } }

pub fn Effects.play(edit self, effect: Effect) {
  for burst in bursts_of(effect) {
    @playing.push(Playing { burst, filter: Filter(burst.from, @rate) })
  }
}

pub fn Effects.next(edit self) -> F64 {
  if @playing.is_empty() { return 0.0 }
  (hiss, rate) = (@noise.next(), @rate)
  var sum = 0.0
  for edit sound in @playing { sum += sound.next(hiss, rate) }
  @playing.retain(sound => sound.age < sound.burst.delay + sound.burst.length)
  sum
}
