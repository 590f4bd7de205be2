// Turns the power of a leak into a volume for the speakers, and a length for the meters.

// The band can't be louder than with no door at all.
const full_power = 16_000

// From 0 to 1. Power goes with the square of amplitude.
pub fn amplitude(power: Int) -> F64 { (F64(power.clamp(0, full_power)) / F64(full_power)).sqrt() }

// From 0 to 100. A second root brings this close to how loud it seems.
pub fn percent(power: Int) -> Int {
  (100.0 * amplitude(power).sqrt()).round().to_int_clamped(0, 100)
}

test "more power is never quieter" {
  for power in 0..=full_power {
    expect amplitude(power) <= amplitude(power + 1) and percent(power) <= percent(power + 1)
  }

  expect [0, 1000, 16_000, 90_000].map(percent) == [0, 50, 100, 100]
}
