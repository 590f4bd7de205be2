import math
import ../jobs { House }
import ./parts { Filter }

const rate = 12_000.0

fn record(seconds: F64, next: fn() -> F64) -> List<F64> {
  List.filled_by((seconds * rate).to_int_clamped(0, 10_000_000), _ => next())
}

fn loudness(samples: [F64]) -> F64 { (math.dot(samples, samples) / F64(samples.size)).sqrt() }

// The shift, between `low` and `high` samples, at which a sound is most like itself.
fn period(samples: [F64], low: Size, high: Size) -> Int? {
  shifts = List.filled_by(high - low, i => low + i)
  shifts.max_by(shift => math.dot(samples[..2000], samples[shift..shift + 2000]).ordered_bits())
}

test "each band plays its whole song without clipping, and has something in every range" {
  song = songs.song_at(House.all[each(0..5)])
  var band = Band(song, rate), low = Filter(220.0, rate), high = Filter(900.0, rate)
  samples = record(F64(4 * songs.bars) * 60.0 / song.beats_a_minute, () => band.next())
  expect samples.all(sample => sample.abs() < 0.7)
  for second in samples[..144_000].chunks(12_000) {
    expect loudness(second.map(sample => low.next(sample).low)) > 0.02
    expect loudness(second.map(sample => high.next(sample).high)) > 0.015
  }
}

// The A below middle C is 220 Hz, which is 54.5 samples at this rate.
test "the guitar and the voices are in tune" {
  var guitar = Guitar(2.0, rate), voice = Voice(1.0, 0.0, rate)
  guitar.strum([57, 57, 57], false)
  voice.play(57)
  expect period(record(0.3, () => guitar.next()), 30, 80) is some(54 | 55)
  expect period(record(0.3, () => voice.next()), 30, 80) is some(54 | 55)
}
