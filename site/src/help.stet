// The dialog that explains how to play.
import widgets/dialog
import widgets/shortcuts
import ./felt
import ./hand
import ./keys

var is_open = false

pub fn show() {
  hand.interrupt(:dialog)
  @is_open = true
}

pub view Help() {
  if @is_open {
    <dialog.Dialog aria-label="How to play" on.close={@is_open = false}>
      <h2 tabindex="-1" autofocus>"How to fit a door"</h2>
      <ol>
        <li>
          <b>"Listen. "</b>
          "Move your ear around the rim. A hairline gap sounds thin, and a wide one lets the bass out too."
        </li>
        <li>
          <b>"Shim. "</b>
          "A shim pushes its end of the door toward the latch, which tilts it. Close the gaps this way first, since shims can come out again."
        </li>
        <li>
          <b>"Chalk. "</b>
          "The frame marks the door where it binds, with a line for each shaving that it's sure to need. Trying the door is free, but chalk runs out, and moving a shim after a cut wipes the marks."
        </li>
        <li>
          <b>"Plane. "</b>
          "On the bench, each drag along an edge takes off 1 mm, for good. The door shuts once every part of it clears the frame."
        </li>
        <li>
          <b>"Felt. "</b>
          "Click a leak to lay a strip, which fills up to {felt.thickness} mm. On a touch screen, tap once to listen and again for felt."
        </li>
      </ol>
      <h3>"Undo"</h3>
      <p>
        "Undo takes back your last move: a shim, felt, or carrying the door to the bench or the frame. Press it again for the move before that. Its keys are Z, and Ctrl+Z or Cmd+Z, and there's no redo."
      </p>
      <p>
        "It stops at a stroke of the plane, since shavings don't grow back, and at a chalking, since you've seen the marks. A door that's signed off stays as it is."
      </p>
      <h3>"Par and stars"</h3>
      <p>
        "Par is the fewest strokes that can score 100 in this frame, with the right shims and the job's felt. A stroke counts as one, however long, if it takes any wood off. It's fair to plane across a hollow and felt it afterward, and going over par stops nothing."
      </p>
      <p>
        "A finished door earns one star for 90 to 99, two for 100, and three for 100 in par strokes. Jobs keeps your best at each, and takes a call-out's number if you want it again."
      </p>
      <h3>"Keys"</h3>
      <p>
        "After the arrows, "
        <shortcuts.KeyCaps keys="space"/>
        " lays or peels felt. On the bench it sets the plane down, and then lifts it to finish the stroke. "
        <shortcuts.KeyCaps keys="escape"/>
        " calls a stroke off, or takes your ear back to the hallway."
      </p>
      <shortcuts.Sheet commands={keys.commands}/>
      <footer><button class="primary" on.click={@is_open = false}>"Close"</button></footer>
    </dialog.Dialog>
  }
}
