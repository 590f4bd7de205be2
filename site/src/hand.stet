// What the player's hand is doing at the rim. A cut can't be undone, so it's made only when the
// hand lifts, and anything that interrupts it leaves the door alone.
import browser
import ./ear
import ./fitting { Move }
import ./game
import ./gesture { Drag, Pointer }
import ./layout
import ./notice
import ./outline { Point }
import ./rim { Edge, Spot, Stretch }

// A pointer that is down. A tap is for felt only if it landed where the ear already was, so a
// finger's first tap only moves the ear.
data Press { id: Int, drag: Drag, is_at_ear: Bool, pointer: Pointer, scene: Placement }

// Where the scene is in the window, in pixels.
data Placement { corner: Point, width: F64 }

fn Placement.of_scene(event: PointerEvent) -> Placement {
  Placement {
    corner: Point { x: event.client_x - event.x, y: event.client_y - event.y },
    width: event.width,
  }
}

// Less than a pixel is only rounding.
fn Placement.is_near(self, other: Placement) -> Bool {
  @corner.distance(other.corner) < 1.0 and (@width - other.width).abs() < 1.0
}

var press: Press? = none

// Where the keyboard has set the plane down.
var anchor: Spot? = none

// The spot that the tool is at, if it's at the rim at all.
pub var spot: Spot? = none

// Carrying the door clears the spot and what the ear found. This has them as they were before each
// time, for Undo.
var before_carrying: List<(Spot?, Set<Spot>)> = []

pub live edges = layout.door_outline(game.work)

// The shaving that would come off if the hand lifted now.
pub live stroke: Stretch? = pending_stroke()

fn pending_stroke() -> Stretch? {
  if not game.is_on_bench { return none }
  if @anchor is some(start) { return Stretch.between(start, try @spot) }
  held = try @press
  held.drag.stroke(@edges)
}

fn point_of(event: PointerEvent) -> Point {
  in_scene = Point {}.plus(Point { x: event.x, y: event.y }, times: layout.width / event.width)
  in_scene.plus(layout.door_origin(game.work), times: -1.0)
}

fn move_to(place: Spot?) {
  @spot = place
  ear.explore()
}

pub fn press_down(event: PointerEvent) {
  // A second pointer doesn't take over. If it's the same one, its release was missed, so it starts
  // afresh.
  if event.button != 0 or (@press is some(held) and held.id != event.id) { return }
  point = point_of(event)
  notice.clear()
  @anchor = none
  pressed = gesture.spot_near(@edges, point)
  scene = Placement.of_scene(event)
  @press = Press {
    id: event.id,
    drag: Drag(@edges, point, Pointer.of(event).slack(event.width)),
    is_at_ear: pressed == @spot,
    pointer: Pointer.of(event),
    scene,
  }

  move_to(pressed)
}

pub fn follow(event: PointerEvent) {
  if @anchor is not none { return }
  point = point_of(event)
  if @press is some(held) {
    if held.id != event.id { return }

    // When the phone turns or the scene pans, spots slide under a finger that never passed them.
    if not held.scene.is_near(Placement.of_scene(event)) {
      let_go()
      if game.is_on_bench { notice.show(:door_moved) }
      return
    }

    var moved = held
    moved.drag.follow(@edges, point)
    @press = moved

    // A tap is on the place where it landed, though it may wobble as far as the next spot.
    if moved.drag.is_tap and moved.pointer != :mouse { return }
  }

  move_to(gesture.spot_near(@edges, point))
}

pub fn lift(event: PointerEvent) {
  if @press?.id != event.id { return }
  shown = @stroke
  follow(event)
  held = @press else return
  if game.is_on_bench {
    // A pointer can skid as it lifts, and that mustn't add to what the blue line showed.
    cut(rim.overlap(shown, @stroke))
  } else if held.is_at_ear and held.drag.is_tap {
    lay_or_peel_felt()
  }

  @press = none
}

// A finger leaves whenever it lifts, as a stylus may, so only a mouse takes the tool away with it.
pub fn leave(event: PointerEvent) {
  if Pointer.of(event) == :mouse and @press is none and @anchor is none { @spot = none }
}

pub fn let_go() {
  @press = none
  @anchor = none
}

// The browser cancels a touch that turns out to be a palm, and that's no reason to stop a stylus.
pub fn cancel(event: PointerEvent) {
  if @press?.id == event.id { let_go() }
}

// The window hears a touch anywhere on the page, and after the scene does. So this also stops a
// stroke that has only just begun, if its finger isn't the first one down.
task watch_for_second_touch {
  window.on_pointerdown(event => {
    held = @press else return
    if gesture.is_second_touch(event, held.id) and held.pointer == :finger and game.is_on_bench {
      let_go()
      notice.show(:second_touch)
    }
  })
}

// The plane stays at its spot for another try, but the ear goes back to the hallway.
pub fn step_back() {
  let_go()
  if not game.is_on_bench { @spot = none }
}

// The browser's menu can swallow a button's release. A resting finger or stylus asks for it too.
pub fn give_way_to_menu() {
  if @press?.pointer is none | some(:mouse) { let_go() }
}

// A button that's let go in another window is never reported.
task let_go_on_blur {
  loop {
    await Window.wait_for(["blur"])
    let_go()
  }
}

// A plane that has been set down stays on its edge.
pub fn step_toward(side: Edge) {
  if @press is not none { return }
  notice.clear()
  next = if @spot is some(here) { rim.toward(here, side) } else { side.first }
  if @anchor is some(start) and rim.edge_of(start) != rim.edge_of(next) { return }
  move_to(next)
}

pub fn use_tool() {
  if @press is not none { return }
  notice.clear()
  if not game.is_on_bench {
    lay_or_peel_felt()
  } else if @anchor is none {
    @anchor = @spot
  } else {
    cut(@stroke)
    @anchor = none
  }
}

fn cut(wanted: Stretch?) {
  if wanted is some(stroke) {
    if game.work.door.has_wood_under(stroke) {
      game.make(:plane(stroke))
    } else {
      notice.show(:too_deep)
    }
  } else {
    notice.show(:no_stroke)
  }
}

fn lay_or_peel_felt() {
  :ear(place) = ear.listener else return
  if game.is_over { return }
  move: Move = if game.work.felt.covers(place) { :peel_felt(place) } else { :lay_felt(place) }
  if not game.make(move) { notice.show(:out_of_felt) }
}

fn put_down_tools() {
  let_go()
  ear.set_explored(Set())
  @spot = none
  notice.clear()
}

// For a new door, or one that was changed in another tab.
pub fn start_afresh() {
  put_down_tools()
  @before_carrying = []
}

pub fn carry_door() {
  if not game.make(if game.is_on_bench { :hang } else { :take_down }) { return }
  @before_carrying.push((@spot, ear.explored))
  put_down_tools()
}

// A stroke is called off even if there's nothing to take back.
pub fn undo() {
  if game.is_on_bench { let_go() }
  move = game.undo() else return
  let_go()
  notice.clear()
  if move is :take_down | :hang {
    (place, found) = @before_carrying.pop() else (none, Set<Spot>())
    @spot = place
    ear.set_explored(found)
  }
}
