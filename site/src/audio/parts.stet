// The small parts that the instruments and the door's filter are built from. `rate` is always in
// samples a second.
import math { pi }

pub type Noise { state: Int = 1 }

// From -1 to 1. This is Park and Miller's generator, whose numbers stay small enough to be quick in
// a browser.
pub fn Noise.next(edit self) -> F64 {
  @state = @state * 16_807 % 2_147_483_647
  F64(@state) / 1_073_741_823.5 - 1.0
}

pub fn Noise.new() -> Noise { Noise {} }

// A level that dies away after it's struck.
pub data Decay { level: F64 = 0.0, keep: F64 = 0.0 }

// It falls to about a third in `seconds`.
pub fn Decay.new(level: F64, seconds: F64, rate: F64) -> Decay {
  Decay { level, keep: (-1.0 / (seconds * rate)).exp() }
}

pub fn Decay.next(edit self) -> F64 {
  // Numbers that are nearly zero are slow on some processors.
  @level = if @level < 1e-6 { 0.0 } else { @level * @keep }
  @level
}

pub data Oscillator { phase: F64 = 0.0 }

// Moves on by a fraction of a cycle, and returns something very like a sine.
pub fn Oscillator.next(edit self, cycles: F64) -> F64 {
  @phase += cycles
  if @phase >= 1.0 { @phase -= 1.0 }
  ramp = 1.0 - 2.0 * @phase
  4.0 * ramp * (1.0 - ramp.abs())
}

// Squashes a signal to between -1 and 1, as a hard-driven amplifier does.
pub fn overdrive(sample: F64) -> F64 { sample / (1.0 + sample.abs()) }

pub fn frequency_of(midi_note: Int) -> F64 { 440.0 * (F64(midi_note - 69) / 12.0).exp2() }

const damping = 2.0.sqrt()

// A second-order Butterworth filter, in state-variable form.
pub type Filter { gain: F64, band_state: F64 = 0.0, low_state: F64 = 0.0 }

pub data Filtered { low: F64, band: F64, high: F64 }

pub fn Filter.new(cutoff: F64, rate: F64) -> Filter { Filter { gain: gain_for(cutoff, rate) } }

pub fn Filter.tune(edit self, cutoff: F64, rate: F64) { @gain = gain_for(cutoff, rate) }

fn gain_for(cutoff: F64, rate: F64) -> F64 { (pi * min(cutoff / rate, 0.45)).tan() }

pub fn Filter.next(edit self, sample: F64) -> Filtered {
  high = (sample - (damping + @gain) * @band_state - @low_state) / (1.0 + @gain * (damping + @gain))
  band = @gain * high + @band_state
  low = @gain * band + @low_state
  @band_state = band + @gain * high
  @low_state = low + @gain * band
  Filtered { low, band, high }
}

// The whole signal, at its full strength, but with the filter's shift of phase.
pub fn Filtered.all(self) -> F64 { @low - damping * @band + @high }
