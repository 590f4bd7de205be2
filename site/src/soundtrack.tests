import random
import test_tabs { BrowserTab, css, open_tab }
import ./audio/mixer { Signal }
import ./door { Hinge }
import ./leaks { Listener, Range, Sound }
import ./outline { Outline }
import ./rim { Spot, Stretch }
import ./support/doors
import ./support/helpers { door_shape, saved_game, text_of }
import ./support/inputs { listen_at, plane }
import ./support/places { at, spot_at }
import ./volume

data Recorder {}

Recorder is Speakers {
  fn send(self, _signal: Signal) {}
}

with test_tabs, Speakers = Recorder {}

fn sent() -> List<Signal> { Speakers.send.calls.map(call => call.args.signal) }

fn last_leaks() -> Sound? {
  sent().filter_map(signal => if signal is :leaks(sound) { some(sound) } else { none }).last()
}

fn effects() -> List<Effect> {
  sent().filter_map(signal => if signal is :effect(effect) { some(effect) } else { none })
}

// These are the powers behind the levels and the score in meter.tests.
test "the speakers get the same measurements as the meters and the score" {
  tab = open_tab("/")
  tab.click("Start with sound")
  expect sent().has(:band(:alder))
  expect last_leaks() == Sound { bass: 960, middle: 1136, treble: 1152 }
  listen_at(tab, at(:latch, 2))
  expect last_leaks() == Sound { bass: 240, middle: 1591, treble: 2044 }
  tab.click("Take it to the bench")
  expect last_leaks() == leaks.doorless.heard(:hallway)
}

test "each move makes its own noise" {
  tab = open_tab("/")
  tab.click("Start with sound")
  tab.click("Chalk it")
  tab.click("Take it to the bench")
  plane(tab, :top, 2, 5)
  tab.click("Try it in the frame")
  expect effects() == [:scribble, :tap, :rasp, :shaving(4), :knock]
}

test "nothing plays while the sound is off, and turning it on catches up" {
  tab = open_tab("/")
  tab.click("Play in silence")
  tab.click("Take it to the bench")
  expect sent().is_empty()
  tab.click("Turn sound on")
  expect last_leaks() == leaks.doorless.heard(:hallway) and effects().is_empty()
  tab.click("Mute")
  tab.click("Try it in the frame")
  expect sent().size == 2
}

test "a door that fits latches, and the next house has another band" {
  tab = open_tab("/")
  tab.click("Start with sound")
  doors.fit(tab)
  expect effects().last() == :latch and last_leaks() == Sound { middle: 48, treble: 64 }
  tab.click("Call it done")
  expect effects().last() == :chime and not sent().has(:band(:mill))
  tab.click("Next door")
  expect sent().has(:band(:mill))
}

type Step =
  | shim(Hinge, is_added: Bool)
  | shave(Spot)
  | felt(Spot)
  | listen(Spot)
  | sign_off
  | reload

// Goes to a spot by the arrow keys, from a hand that isn't at the rim.
fn walk_to(tab: BrowserTab, spot: Spot) {
  edge = rim.edge_of(spot)
  keys = ["up", "right", "down", "left"]
  tab.press(keys[Int(edge)])
  for _ in edge.first..spot { tab.press(keys[(Int(edge) + 1) % 4]) }
}

fn expect_page_follows(tab: BrowserTab, work: Fitting, listener: Listener) {
  sound = work.leaks().heard(listener)
  expect last_leaks() == sound
  for range in Range.all {
    level = tab.attribute(css("#level-{range.name}"), "aria-valuenow")
    expect level == "{volume.percent(sound.of(range))}"
  }

  score = "{work.leaks().quietness()}"
  expect text_of(tab, "#quietness") == score
  expect text_of(tab, "#score") == if work.stage == :signed_off { score } else { "" }
  expect tab.is_enabled("Call it done") == (work.stage == :in_frame and work.is_shut())
  expect door_shape(tab) == Outline.of_door(work.door).shape()
}

// Takes one step on the page, and the same moves on a door that's kept beside it.
fn take_step(tab: BrowserTab, edit work: Fitting, step: Step) -> Listener {
  match step {
    :shim(hinge, is_added) => {
      tab.press(["q", "w", "a", "s"][2 * Int(hinge) + if is_added { 1 } else { 0 }])
      wanted = work.door.shims.behind(hinge) + if is_added { 1 } else { -1 }
      if door.ShimCount.of(wanted) is some(count) { _ = work.make(:shim(hinge, count)) }
    }
    :shave(spot) => {
      tab.press("t")
      walk_to(tab, spot)
      for key in ["space", "space", "t"] { tab.press(key) }
      moves: List<Move> = [:take_down, :plane(Stretch { first: spot, last: spot }), :hang]
      for move in moves { _ = work.make(move) }
      if work.stage == :signed_off { return :ear(spot) }
    }
    :felt(spot) => {
      walk_to(tab, spot)
      tab.press("space")
      _ = work.make(if work.felt.covers(spot) { :peel_felt(spot) } else { :lay_felt(spot) })
      return :ear(spot)
    }
    :listen(spot) => {
      walk_to(tab, spot)
      return :ear(spot)
    }
    :sign_off => if work.make(:sign_off) { tab.click("Call it done") }
    :reload => {
      tab.reload()
      tab.press("m")
    }
  }

  :hallway
}

// Every kind of step, `times` over, in a drawn order and at drawn spots.
fn any_steps(edit rng: random.Rng, times: Int) -> List<Step> {
  var steps = List<Step>()
  for _ in 0..times {
    steps.push(:shim(Hinge.all[rng.below(2)], rng.chance(0.5)))
    steps.push(:shave(rng.below(44)))
    steps.push(:felt(rng.below(44)))
    steps.push(:listen(rng.below(44)))
  }

  steps.push(:reload)
  rng.shuffle(edit steps)
  steps
}

fn follow_steps(tab: BrowserTab, edit work: Fitting, steps: [Step]) {
  for i, step in steps {
    listener = take_step(tab, edit work, step)
    expect_page_follows(tab, work, listener)
    found = tab.count(css(".leak"))
    if i % 2 == 0 { tab.press("escape") } else { tab.fire_event(css("#scene"), "pointerleave") }
    expect_page_follows(tab, work, :hallway)
    expect tab.count(css(".leak")) == found
  }
}

// The rules are proved, so they stand as the model of what the page does with them. It starts from
// a door that shuts, so that a step can easily jam it or loosen it.
test "after each step, the speakers, the meters and the score all follow the door" {
  set_time_limit(120s)
  var rng = random.new(each(1, 2, 3))
  tab = open_tab("/")
  tab.click("Start with sound")
  doors.fit(tab)
  var work = saved_game(tab).work()
  follow_steps(tab, edit work, any_steps(edit rng, 4))

  while work.door.shims.lower > 0 { follow_steps(tab, edit work, [:shim(:lower, false)]) }
  while work.door.shims.upper != 2 {
    step = Step.shim(:upper, work.door.shims.upper < 2)
    follow_steps(tab, edit work, [step])
  }

  follow_steps(tab, edit work, [Step.sign_off] + any_steps(edit rng, 1))
  expect work.stage == :signed_off
}

// The ear is on a leak, and each of these moves changes what it hears.
test "after Undo, the speakers and the page are as they were before the move" {
  tab = open_tab("/")
  tab.click("Start with sound")
  for key in ["c", "t", "up", "space", "space", "t"] { tab.press(key) }
  walk_to(tab, spot_at(:latch, 2))
  var earlier = List<(Sound?, Text, Int)>()
  for key in ["w", "space", "space", "s", "t", "t"] {
    before = last_leaks()
    earlier.push(
      (before, text_of(tab, ".meter, output, .tool small"), tab.count(css(".mark path")))
    )
    tab.press(key)
    expect last_leaks() != before
  }

  noises = effects()
  for (sound, readings, lines) in earlier.reversed() {
    tab.press("z")
    expect last_leaks() == sound and text_of(tab, ".meter, output, .tool small") == readings
    expect tab.count(css(".mark path")) == lines
  }

  expect effects() == noises
}
