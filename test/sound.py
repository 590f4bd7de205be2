#!/usr/bin/env -S python3 -B
"""Listens to what the built page really plays. The page tests stop at the Speakers port."""
import math
import time

from support.browser import INSECURE_HOST, SUPPORT, Tab, button, run_tests
from support.door import DOORWAY, FELT_ON_LEAK, LEAK, PLANED, at

TAP = (SUPPORT / "tap.js").read_text()

# One bar of the first house's song, in seconds. Its bars differ by up to 3.2 dB in the bass, and
# 1.8 dB in the treble.
BAR = 4 * 60 / 134
TOLERANCE = {"bass": 4.5, "treble": 3}

NEW_DOOR_ON_BENCH = {"moves": ["take_down"]}
PLANED_DOOR_ON_BENCH = {"moves": PLANED}

# With this strip of felt it's sealed, as soon as it's hung.
SEALING_DOOR_ON_BENCH = {"moves": [FELT_ON_LEAK, *PLANED]}


def play_for(tab, seconds, start=None):
    """Gives the mean power of each range. It goes by the audio's clock, in case the machine is busy."""
    start = start or tab.run("tap.total")
    tab.until(f"tap.total.seconds >= {start['seconds'] + seconds}")
    end = tab.run("tap.total")
    return {name: (end[name] - start[name]) / (end["seconds"] - start["seconds"]) for name in TOLERANCE}


def listen(tab):
    """The level of each range in decibels, once the faders and the tools' noises have settled."""
    play_for(tab, 1.2)
    return {name: 10 * math.log10(power + 1e-20) for name, power in play_for(tab, BAR).items()}


def start_band(tab):
    """Gives the levels with no door in the way."""
    tab.click("Start with sound")
    full = listen(tab)
    assert full["bass"] > -25 and full["treble"] > -38, f"the band is too faint: {full}"
    return full


def expect_powers(tab, full, **powers):
    """With no door each range's power is 16,000, and the floor always adds 24 to the bass."""
    heard = listen(tab)
    for name, power in powers.items():
        change = heard[name] - full[name]
        if name == "bass":
            power += 24
        if power == 0:
            assert change < -60, f"the {name} should be silent, and is at {change:.1f} dB"
        else:
            due = 10 * math.log10(power / 16_000)
            assert abs(change - due) < TOLERANCE[name], f"the {name} is at {change:.1f} dB, not {due:.1f}"


def expect_silence(tab):
    tab.until("tap.context.state == 'suspended'")
    time.sleep(0.5)
    assert tab.run("tap.context.state") == "suspended", "the band has started again"


def the_band_is_as_loud_as_the_leaks_measure(open_tab):
    tab = open_tab(setup=TAP, saved=PLANED_DOOR_ON_BENCH)
    full = start_band(tab)

    tab.click("Try it in the frame")
    tab.until_text("#quietness", "91")
    expect_powers(tab, full, bass=0, treble=64)

    tab.point_at(*LEAK)
    tab.until_text("#reading", "At your ear: 2 mm gap")
    expect_powers(tab, full, bass=0, treble=1520)

    tab.click()
    tab.until_text("#quietness", "100")
    expect_powers(tab, full, bass=0, treble=0)

    # Behind a sealed door, any treble is the sound of patting down another strip.
    tab.point_at(*at(DOORWAY, "top", 4))
    before = tab.run("tap.total.treble")
    tab.click()
    tab.until(f"tap.total.treble > {before + 1e-8}")


def mute_stops_the_band_and_it_comes_back_behind_the_door_as_it_is_by_then(open_tab):
    tab = open_tab(setup=TAP, saved=NEW_DOOR_ON_BENCH)
    full = start_band(tab)
    tab.click("Mute")
    expect_silence(tab)

    tab.click("Try it in the frame")
    expect_silence(tab)
    tab.click("Turn sound on")
    expect_powers(tab, full, bass=960, treble=1152)

    tab.press("m")
    expect_silence(tab)


def the_band_stops_in_a_hidden_tab_and_a_muted_one_stays_muted(open_tab):
    tab = open_tab(setup=TAP, saved=NEW_DOOR_ON_BENCH)
    full = start_band(tab)
    tab.hide()
    expect_silence(tab)
    tab.show()
    expect_powers(tab, full, bass=16_000, treble=16_000)

    tab.click("Mute")
    tab.hide()
    tab.show()
    expect_silence(tab)


def toggle_sound(tab):
    tab.press("m")


def expect_quiet_return(tab, full, bring_back):
    """The door is sealed, so there should be no treble even in the first half second."""
    tab.run("delete tap.first")
    bring_back(tab)

    # In the first 3 ms, the tap's own filters still ring with what they heard before the pause.
    tab.until("tap.first")
    start = tab.run("tap.first")
    change = 10 * math.log10(play_for(tab, 0.5, start)["treble"] + 1e-20) - full["treble"]
    assert change < -25, f"the treble comes back at {change:.1f} dB"


def a_door_that_was_sealed_while_muted_lets_no_blast_through(open_tab):
    tab = open_tab(setup=TAP, saved=SEALING_DOOR_ON_BENCH)
    full = start_band(tab)
    tab.click("Mute")
    expect_silence(tab)
    tab.click("Try it in the frame")
    tab.until_text("#quietness", "100")
    expect_quiet_return(tab, full, toggle_sound)


def nothing_from_before_a_pause_is_heard_after_it(open_tab):
    for pause, bring_back in [(toggle_sound, toggle_sound), (Tab.hide, Tab.show)]:
        tab = open_tab(setup=TAP, saved=SEALING_DOOR_ON_BENCH)
        full = start_band(tab)

        # The pause comes while the band is still fading, and before the latch has clicked.
        tab.click("Try it in the frame")
        pause(tab)
        expect_silence(tab)
        expect_quiet_return(tab, full, bring_back)


# Some speakers take a while to wake. These don't finish until the test calls `wake`.
SLOW_SPEAKERS = """
const resume = AudioContext.prototype.resume
AudioContext.prototype.resume = async function () {
  await resume.call(this)
  await new Promise(resolve => window.wake = resolve)
}
"""


def the_band_stops_in_a_tab_that_was_hidden_while_the_speakers_woke(open_tab):
    tab = open_tab(setup=TAP + ";" + SLOW_SPEAKERS)
    tab.click("Start with sound")
    tab.until("window.wake && tap.context")
    tab.hide()
    tab.run("wake()")
    expect_silence(tab)


def expect_game_without_sound(tab):
    tab.click("Start with sound")
    tab.until(f"{button('No sound in this browser')}?.disabled")
    tab.press("m")
    tab.click("Take it to the bench")
    tab.until_text("#quietness", "1")
    assert tab.run(f"{button('No sound in this browser')}.innerText") == "No sound in this browser"


def a_browser_with_no_web_audio_says_so_and_the_game_goes_on(open_tab):
    expect_game_without_sound(open_tab(setup="delete window.AudioContext"))


def so_does_a_page_that_has_no_https(open_tab):
    expect_game_without_sound(open_tab(host=INSECURE_HOST))


def so_does_a_browser_whose_speakers_fail(open_tab):
    refusal = "AudioContext.prototype.resume = async () => { throw new DOMException('', 'InvalidStateError') }"
    expect_game_without_sound(open_tab(setup=refusal))


def so_does_a_browser_that_refuses_to_make_sound(open_tab):
    refusal = "window.AudioContext = function () { throw new DOMException('', 'NotSupportedError') }"
    expect_game_without_sound(open_tab(setup=refusal))


run_tests(
    the_band_is_as_loud_as_the_leaks_measure,
    mute_stops_the_band_and_it_comes_back_behind_the_door_as_it_is_by_then,
    the_band_stops_in_a_hidden_tab_and_a_muted_one_stays_muted,
    a_door_that_was_sealed_while_muted_lets_no_blast_through,
    nothing_from_before_a_pause_is_heard_after_it,
    the_band_stops_in_a_tab_that_was_hidden_while_the_speakers_woke,
    a_browser_with_no_web_audio_says_so_and_the_game_goes_on,
    so_does_a_page_that_has_no_https,
    so_does_a_browser_whose_speakers_fail,
    so_does_a_browser_that_refuses_to_make_sound,
)
