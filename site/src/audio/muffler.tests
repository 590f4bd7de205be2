import math { tau }
import ../leaks { Leaks, Width }
import ../rim { spot_count }

const rate = 16_000

// How much of a pure tone's amplitude gets through, once the faders have settled.
fn gain_at(pitch: Int, sound: Sound) -> F64 {
  var muffler = Muffler(F64(rate)), power = 0.0
  muffler.let_through(sound)
  for i in 0..2 * rate {
    sample = muffler.next((tau * F64(pitch * i % rate) / F64(rate)).sin())
    if i >= rate { power += sample * sample }
  }

  (2.0 * power / F64(rate)).sqrt()
}

fn at_gap(width: Width) -> Sound {
  var leaks = Leaks { gaps: [0; spot_count], crack: 0 }
  leaks.gaps[5] = width
  leaks.heard(:ear(5))
}

test "with no door, every pitch comes through whole" {
  pitch = each(50, 220, 450, 900, 5000)
  expect gain_at(pitch, leaks.doorless.heard(:hallway)).is_near(1.0, 0.001)
}

test "a narrower gap is no louder at any pitch" {
  pitch = each(50, 150, 220, 450, 900, 5000)
  for width in 0..6 {
    expect gain_at(pitch, at_gap(width)) <= gain_at(pitch, at_gap(width + 1))
  }
}

test "a hairline is thin, a wide gap is full, and a seal leaves only a thump" {
  expect gain_at(5000, at_gap(1)).is_near(0.2, 0.005) and gain_at(50, at_gap(1)) < 0.04
  expect gain_at(5000, at_gap(6)).is_near(0.49, 0.005)
    and gain_at(50, at_gap(6)).is_near(0.49, 0.005)
  expect gain_at(5000, at_gap(0)) < 0.001 and gain_at(50, at_gap(0)).is_near(0.039, 0.001)
}

type Power = Int where 0 <= it <= 20_000
type Pitch = Int where 20 <= it <= 7000

// The margin is for what's left of the faders' glide.
test "turning any one range down makes no pitch louder" (
  pitch: Pitch,
  loud: (Power, Power, Power),
  less: Power,
  range: leaks.Range,
) {
  before = Sound { bass: loud.0, middle: loud.1, treble: loud.2 }
  after = match range {
    :bass => Sound { ..before, bass: min(less, before.bass) }
    :middle => Sound { ..before, middle: min(less, before.middle) }
    :treble => Sound { ..before, treble: min(less, before.treble) }
  }

  expect gain_at(pitch, after) <= gain_at(pitch, before) + 1e-6
}

test "each range of the leaks lets through its own pitches" {
  (pitch, sound, low, high) = each(
    (50, Sound { bass: 4000 }, 0.49, 0.51),
    (450, Sound { middle: 4000 }, 0.43, 0.46),
    (5000, Sound { treble: 4000 }, 0.49, 0.51),
  )
  expect low < gain_at(pitch, sound) < high
  for other in [50, 450, 5000] { expect other == pitch or gain_at(other, sound) < 0.07 }
}

test "as a gap narrows, the sound falls steadily, with no swell on the way" {
  var muffler = Muffler(F64(rate))
  muffler.let_through(at_gap(6))
  for _ in 0..rate { _ = muffler.next(0.0) }

  // Each of these is the power of 10 ms of a tone that's in the treble.
  powers = List.filled_by(60, block => {
    if block == 10 { muffler.let_through(at_gap(1)) }
    var power = 0.0
    for i in 0..160 { power += muffler.next((tau * F64(i) / 4.0).sin()).pow(2.0) }
    power
  })

  for block in 10..60 { expect powers[block] < powers[block - 1] }
  expect powers[10] > 0.8 * powers[9] and powers[59] < 0.2 * powers[9]
}
