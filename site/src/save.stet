// Keeps the player's progress in the browser, and finds out when that can't be read.
import json
import storage
import ./game
import ./progress { Progress }

// Earlier versions saved in `:local`. What they left there stands in until the first move.
// It's none if that can't be read.
var earlier: Progress? = if Storage.get(:local, "progress") is some(text) {
  json.try_decode<Progress>(text)
} else {
  Progress()
}

// `:unsent` is the one area that outlasts a crash of the browser.
live slot = storage.slot(
  "progress",
  @earlier else Progress(),
  area: :unsent,
  on.outside_change: game.take_up_door(),
)

pub live current = @slot.value

live is_unreadable = @slot.is_unreadable or (@slot.found is none and @earlier is none)

// Whether the latest look at the save brought the news that it can't be read. The page looks
// whenever that changes, and before each move. So the news lasts until the next move, even one that
// can't be saved.
pub var is_lost = false

fn look(was_unreadable: Bool) { @is_lost = @is_unreadable and not was_unreadable }

task watch {
  restart on @is_unreadable

  // It has just changed, or else the page has just opened.
  look(was_unreadable: not @is_unreadable)
}

// Changes the newest save. A tab that missed another's write first meets it here, as it saves over
// it.
pub fn change<R: Owned>(make_change: pure fn(edit Progress) -> R) -> R {
  was_unreadable = @is_unreadable
  @slot.read_again()
  look(was_unreadable)
  @slot.change(make_change)
}
