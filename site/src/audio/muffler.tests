import math { tau }
import ../leaks { Leaks, Width }
import ../rim { spot_count }

const rate = 16_000

// How much of a pure tone's amplitude gets through, once the faders have settled.
fn gain_at(pitch: Int, sound: Sound) -> F64 {
  var muffler = Muffler(F64(rate)), power = 0.0
  muffler.let_through(sound)
  for i in 0..2 * rate {
    sample = muffler.next((tau * F64(pitch * i % rate) / F64(rate)).sin())
    if i >= rate { power += sample * sample }
  }

  (2.0 * power / F64(rate)).sqrt()
}

fn at_gap(width: Width) -> Sound {
  var leaks = Leaks { gaps: [0; spot_count], crack: 0 }
  leaks.gaps[5] = width
  leaks.heard(:ear(5))
}

test "with no door, every pitch comes through whole" {
  pitch = each(50, 220, 450, 900, 5000)
  expect gain_at(pitch, leaks.doorless.heard(:hallway)).is_near(1.0, 0.001)
}

test "a narrower gap is no louder at any pitch" {
  pitch = each(50, 150, 220, 450, 900, 5000)
  for width in 0..6 {
    expect gain_at(pitch, at_gap(width)) <= gain_at(pitch, at_gap(width + 1))
  }
}

test "a hairline is thin, a wide gap is full, and a seal leaves only a thump" {
  expect gain_at(5000, at_gap(1)).is_near(0.2, 0.005) and gain_at(50, at_gap(1)) < 0.04
  expect gain_at(5000, at_gap(6)).is_near(0.49, 0.005)
    and gain_at(50, at_gap(6)).is_near(0.49, 0.005)
  expect gain_at(5000, at_gap(0)) < 0.001 and gain_at(50, at_gap(0)).is_near(0.039, 0.001)
}
