// What Undo does on the page. Which moves it can take back is up to `Progress.undo`.
import ./carrying
import ./game
import ./hand
import ./notice

pub fn take_back() {
  undone = game.undo()
  hand.interrupt(:undo(has_undone: undone is not none))
  move = undone else return
  notice.clear()
  if move is :take_down | :hang { carrying.go_back() }
}
