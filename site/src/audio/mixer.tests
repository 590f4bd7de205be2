import math
import ../jobs { Job }
import ../leaks

// The power in each of the first two seconds.
fn listen(signals: [Signal]) -> List<F64> {
  var mixer = Mixer(12_000.0)
  for signal in signals { mixer.receive(signal) }
  List.filled_by(2, _ => {
    var block = List.filled(12_000, F32(0.0))
    mixer.fill(edit block)
    F64(math.dot(block, block))
  })
}

test "each band fades as its door goes from off, to ajar, to shut, to sealed" {
  house = House.all[each(0..5)]
  ajar = Job.house(house).start().leaks()
  stages = [leaks.doorless, ajar, leaks.Leaks { ..ajar, crack: 0 }]
  sounds = stages.map(stage => stage.heard(:hallway)) + [Sound {}]
  powers = sounds.map(sound => listen([:band(house), :leaks(sound)])[1])
  for i in 1..powers.size { expect 0.0 < powers[i] < powers[i - 1] * 0.8 }
  expect powers[3] < powers[0] / 500.0
}

test "each effect is heard with the door sealed, and then ends" {
  effect = each(Effect.shaving(15), :rasp, :knock, :latch, :tap, :scribble, :pat, :chime)
  powers = listen([:leaks(Sound {}), :effect(effect)])
  expect powers[0] > 1.0 and powers[1] < powers[0] / 100.0
}

test "after a pause, a door sounds just as it does when the sound first starts" {
  door = Job.house(:alder).start().leaks().heard(:hallway)
  var mixer = Mixer(12_000.0), block = List.filled(12_000, F32(0.0))
  for signal in [Signal.band(:alder), :leaks(leaks.doorless.heard(:hallway))] {
    mixer.receive(signal)
  }

  mixer.fill(edit block)
  for signal in [Signal.effect(:chime), :paused, :band(:alder), :leaks(door)] {
    mixer.receive(signal)
  }

  mixer.fill(edit block)
  fresh = listen([:band(:alder), :leaks(door)])[0]
  expect F64(math.dot(block, block)).is_near(fresh, fresh / 1000.0)
}
