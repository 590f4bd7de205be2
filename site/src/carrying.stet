// Carrying the door between its frame and the bench. That puts the tool down and forgets the leaks
// that were found, so they're kept here for Undo.
import ./ear
import ./game
import ./hand
import ./notice
import ./rim { Spot }

data LeftBehind { tool_at: Spot? = none, explored: Set<Spot> = Set() }

// One for each time that this tab has carried the door, with the latest last.
var history: List<LeftBehind> = []

pub fn carry_door() {
  if not game.make(if game.is_on_bench { :hang } else { :take_down }) { return }
  @history.push(LeftBehind { tool_at: hand.spot, explored: ear.explored })
  resume(LeftBehind {})
}

// For a carry that was undone. One from before a reload left nothing behind.
pub fn go_back() { resume(@history.pop() else LeftBehind {}) }

// No earlier carry is gone back to after this.
pub fn start_afresh() {
  @history = []
  resume(LeftBehind {})
}

fn resume(take from: LeftBehind) {
  hand.start_at(from.tool_at)
  ear.set_explored(take from.explored)
  notice.clear()
}
