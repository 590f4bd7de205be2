import test_tabs { open_tab }
import ./audio/mixer { Signal }
import ./helpers { listen_at, plane, plane_first_door }
import ./leaks { Sound }

data Recorder {}

Recorder is Speakers {
  fn send(self, _signal: Signal) {}
}

with test_tabs, Speakers = Recorder {}

fn sent() -> List<Signal> { Speakers.send.calls.map(call => call.args.signal) }

fn last_leaks() -> Sound? {
  sent().filter_map(signal => if signal is :leaks(sound) { some(sound) } else { none }).last()
}

fn effects() -> List<Effect> {
  sent().filter_map(signal => if signal is :effect(effect) { some(effect) } else { none })
}

// These are the powers behind the levels and the score in meter.tests.
test "the speakers get the same measurements as the meters and the score" {
  tab = open_tab("/")
  tab.click("Start with sound")
  expect sent().has(:band(:alder))
  expect last_leaks() == Sound { bass: 960, middle: 1136, treble: 1152 }
  listen_at(tab, 8)
  expect last_leaks() == Sound { bass: 240, middle: 1591, treble: 2044 }
  tab.click("Take it to the bench")
  expect last_leaks() == leaks.doorless.heard(:hallway)
}

test "each move makes its own noise" {
  tab = open_tab("/")
  tab.click("Start with sound")
  tab.click("Chalk it")
  tab.click("Take it to the bench")
  plane(tab, 1, 4)
  tab.click("Try it in the frame")
  expect effects() == [:scribble, :tap, :rasp, :shaving(4), :knock]
}

test "nothing plays while the sound is off, and turning it on catches up" {
  tab = open_tab("/")
  tab.click("Play in silence")
  tab.click("Take it to the bench")
  expect sent().is_empty()
  tab.click("Turn sound on")
  expect last_leaks() == leaks.doorless.heard(:hallway) and effects().is_empty()
  tab.click("Mute")
  tab.click("Try it in the frame")
  expect sent().size == 2
}

test "a door that fits latches, and the next house has another band" {
  tab = open_tab("/")
  tab.click("Start with sound")
  plane_first_door(tab)
  expect effects().last() == :latch and last_leaks() == Sound { middle: 48, treble: 64 }
  tab.click("Call it done")
  expect effects().last() == :chime and not sent().has(:band(:mill))
  tab.click("Next door")
  expect sent().has(:band(:mill))
}
