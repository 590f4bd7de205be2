// The keyboard. One list feeds both the keys and the help that describes them.
import widgets/shortcuts { Command, Listener }
import ./carrying
import ./door { Hinge }
import ./game
import ./hand
import ./help
import ./rim { Edge }
import ./speakers
import ./toolbox
import ./undo

pub type Action = step(Edge) | shim(hinge: Hinge, change: Int) | carry | chalk | undo | sound | help

pub const commands: List<Command<Action>> = [
  Command { id: :step(:top), label: "Move the ear or plane up", keys: "up" },
  Command { id: :step(:bottom), label: "Move it down", keys: "down" },
  Command { id: :step(:hinge), label: "Move it left", keys: "left" },
  Command { id: :step(:latch), label: "Move it right", keys: "right" },
  Command { id: :carry, label: "Take the door down, or try it", keys: "t" },
  Command { id: :chalk, label: "Chalk the frame", keys: "c" },
  Command { id: :shim(:upper, 1), label: "Add an upper shim", keys: "w" },
  Command { id: :shim(:upper, -1), label: "Remove an upper shim", keys: "q" },
  Command { id: :shim(:lower, 1), label: "Add a lower shim", keys: "s" },
  Command { id: :shim(:lower, -1), label: "Remove a lower shim", keys: "a" },
  Command { id: :undo, label: "Undo the last move", keys: "z" },
  Command { id: :undo, label: "Undo the last move", keys: "mod+z" },
  Command { id: :sound, label: "Turn the sound on or off", keys: "m" },
  Command { id: :help, label: "Show this help", keys: "?" },
]

var listener = Listener()

pub fn press(event: KeyEvent) {
  if event.key == "Escape" { hand.step_back() }
  action = @listener.press(event, commands) else return
  if event.repeat and action is not :step(_) { return }
  match action {
    :step(side) => {
      // Space works on the scene, and not on whichever button was clicked last.
      Window.focus("scene")
      hand.step_toward(side)
    }
    :shim(hinge, change) => toolbox.shim(hinge, change)
    :carry => carrying.carry_door()
    :chalk => game.make(:chalk)
    :undo => undo.take_back()
    :sound => speakers.toggle()
    :help => help.show()
  }
}
