// What holds the tool, and all that can make it let go. A cut can't be undone, so it's made only as
// the hand lifts, and a stroke that's interrupted leaves the door alone.
import ./gesture { Drag, Pointer }
import ./outline { Point }
import ./rim { Spot }

// The keys hold the plane from the spot where they set it down. A pointer that lands takes over
// from them, and their stroke is dropped. Nothing takes over from a pointer.
pub type Grip = free | pointer(Press) | keys(start: Spot)

// A pointer that is down. A tap is for felt only if it landed where the ear already was, so a
// finger's first tap only moves the ear.
pub data Press { id: Int, pointer: Pointer, drag: Drag, is_at_ear: Bool, scene: Placement }

pub fn Grip.is_held_by(self, id: Int) -> Bool { self is :pointer(held) and held.id == id }

pub type Interruption =
  | escape
  | dialog
  | undo(has_undone: Bool)
  // The door was carried, replaced by a new one, or changed in another tab.
  | door_changed
  // When the phone turns or the scene pans, spots slide under a finger that never passed them.
  | scene_moved
  // A button that's let go in another window is never reported.
  | window_left
  | browser_menu
  | pointer_canceled(id: Int)
  | second_touch

pub fn Grip.gives_way_to(self, interruption: Interruption, is_on_bench: Bool) -> Bool {
  match interruption {
    :escape | :dialog | :door_changed | :scene_moved | :window_left => true

    // A stroke is called off even if there was nothing to take back, but a click for felt isn't.
    :undo(has_undone) => is_on_bench or has_undone

    // The menu can swallow a button's release. A resting finger or stylus asks for it too, though
    // there's none to show.
    :browser_menu => self is not :pointer(held) or held.pointer == :mouse

    // The browser cancels a touch that turns out to be a palm, and that's no reason to stop a
    // stylus.
    :pointer_canceled(id) => @is_held_by(id)

    // Only fingers can pinch, and in the frame a pinch does no harm.
    :second_touch => is_on_bench and self is :pointer(held) and held.pointer == :finger
  }
}

// Where the scene is in the window, in pixels.
pub type Placement { corner: Point, width: F64 }

pub fn Placement.of_scene(event: PointerEvent) -> Placement {
  Placement {
    corner: Point { x: event.client_x - event.x, y: event.client_y - event.y },
    width: event.width,
  }
}

// Less than a pixel is only rounding.
pub fn Placement.is_near(self, other: Placement) -> Bool {
  @corner.distance(other.corner) < 1.0 and (@width - other.width).abs() < 1.0
}
