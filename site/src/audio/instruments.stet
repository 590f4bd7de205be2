// The band's instruments. Each is struck now and then, and asked for every sample.
import ./parts { Decay, Filter, Noise, Oscillator, frequency_of, overdrive }

pub type Drums {
  rate: F64,
  rattle: Filter,
  sizzle: Filter,
  noise: Noise = Noise(),
  kick: Decay = Decay {},
  kick_bend: Decay = Decay {},
  kick_skin: Oscillator = Oscillator {},
  snare: Decay = Decay {},
  snare_skin: Oscillator = Oscillator {},
  hat: Decay = Decay {},
}

pub fn Drums.new(rate: F64) -> Drums {
  Drums { rate, rattle: Filter(2200.0, rate), sizzle: Filter(7000.0, rate) }
}

pub fn Drums.hit_kick(edit self) {
  @kick = Decay(0.8, 0.09, @rate)
  @kick_bend = Decay(120.0, 0.025, @rate)
}

pub fn Drums.hit_snare(edit self, force: F64) { @snare = Decay(0.6 * force, 0.07, @rate) }

pub fn Drums.hit_hat(edit self, is_open: Bool) {
  @hat = Decay(0.2, if is_open { 0.14 } else { 0.025 }, @rate)
}

pub fn Drums.next(edit self) -> F64 {
  (hiss, snare) = (@noise.next(), @snare.next())
  @kick.next() * @kick_skin.next((50.0 + @kick_bend.next()) / @rate)
    + snare * (1.6 * @rattle.next(hiss).band + snare * @snare_skin.next(190.0 / @rate))
    + @hat.next() * @sizzle.next(hiss).high
}

// An overdriven tone, which serves as both the bass and the lead.
pub type Voice {
  rate: F64,
  sustain: F64,
  vibrato: F64,
  pitch: F64 = 0.0,
  level: F64 = 0.0,
  envelope: Decay = Decay {},
  tone: Oscillator = Oscillator {},
  octave: Oscillator = Oscillator {},
  wobble: Oscillator = Oscillator {},
}

pub fn Voice.new(sustain: F64, vibrato: F64, rate: F64) -> Voice {
  Voice { rate, sustain, vibrato }
}

pub fn Voice.play(edit self, note: Int) {
  @pitch = frequency_of(note)
  @envelope = Decay(1.0, @sustain, @rate)
}

pub fn Voice.stop(edit self) { @envelope = Decay(@envelope.level, 0.03, @rate) }

pub fn Voice.next(edit self) -> F64 {
  // The level trails its envelope by a few milliseconds, so that notes start without a click.
  @level += (@envelope.next() - @level) * 300.0 / @rate
  cycles = @pitch * (1.0 + @vibrato * @wobble.next(5.5 / @rate)) / @rate
  wave = @tone.next(cycles) + 0.6 * @octave.next(2.0 * cycles)
  @level * overdrive(3.0 * @level * wave)
}

// A Karplus-Strong string, in which a burst of noise goes around a loop and is smoothed each time.
type GuitarString { wave: List<F64>, length: Size = 2, at: Size = 0, keep: F64 = 0.0 }

const lowest_pitch = 40.0

fn GuitarString.pluck(edit self, pitch: F64, rate: F64, edit noise: Noise) {
  // The smoothing shortens the loop by half a sample.
  @length = (rate / pitch + 0.5).round().to_int_clamped(2, @wave.size)
  @at = 0
  var smooth = 0.0
  for i in 0..@length {
    smooth += (noise.next() - smooth) * 0.3
    @wave[i] = smooth
  }
}

fn GuitarString.next(edit self) -> F64 {
  (sample, following) = (@wave[@at], (@at + 1) % @length)
  @wave[@at] = @keep * (sample + @wave[following]) / 2.0
  @at = following
  sample
}

pub type Guitar {
  rate: F64,
  drive: F64,
  strings: List<GuitarString>,
  rumble: Filter,
  cabinet: Filter,
  noise: Noise = Noise(),
}

pub fn Guitar.new(drive: F64, rate: F64) -> Guitar {
  string = GuitarString { wave: List.filled((rate / lowest_pitch).to_int_clamped(2, 20_000), 0.0) }
  Guitar {
    rate,
    drive,
    strings: List.filled(3, string),
    rumble: Filter(70.0, rate),
    cabinet: Filter(3200.0, rate),
  }
}

pub fn Guitar.strum(edit self, chord: [Int; 3], is_muted: Bool) {
  for i, note in chord {
    @strings[i].pluck(frequency_of(note), @rate, edit @noise)
    @strings[i].keep = if is_muted { 0.82 } else { 0.995 }
  }
}

pub fn Guitar.stop(edit self) {
  for edit string in @strings { string.keep = 0.7 }
}

pub fn Guitar.next(edit self) -> F64 {
  var sum = 0.0
  for edit string in @strings { sum += string.next() }
  @cabinet.next(overdrive(@drive * @rumble.next(sum).high)).low
}
