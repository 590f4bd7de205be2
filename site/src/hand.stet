// What the player's hand does at the rim, by a pointer or by the keys.
import browser
import ./ear
import ./fitting { Move }
import ./game
import ./gesture { Drag, Pointer }
import ./grip { Grip, Interruption, Placement, Press }
import ./layout
import ./notice
import ./outline { Point }
import ./rim { Edge, Spot, Stretch }

var hold = Grip.free

// The spot that the tool is at, if it's at the rim at all. The tool is the ear while the door is in
// its frame, and the plane while it's on the bench.
pub var spot: Spot? = none

pub live edges = layout.door_outline(game.work)

// The shaving that would come off if the hand lifted now.
pub live stroke: Stretch? = pending_stroke()

fn pending_stroke() -> Stretch? {
  if not game.is_on_bench { return none }
  match @hold {
    :free => none
    :pointer(held) => held.drag.stroke(@edges)
    :keys(start) => Stretch.between(start, try @spot)
  }
}

fn move_to(place: Spot?) {
  @spot = place
  ear.explore()
}

// Calls off what the hand is doing, if `Grip.gives_way_to` says so. A player who may not have meant
// to stop a stroke is told why.
pub fn interrupt(by: Interruption) {
  if not @hold.gives_way_to(by, game.is_on_bench) { return }
  @hold = :free
  if by is :second_touch { notice.show(:second_touch) }
  if by is :scene_moved and game.is_on_bench { notice.show(:door_moved) }
}

// For a door that has been carried or replaced.
pub fn start_at(place: Spot?) {
  interrupt(:door_changed)
  @spot = place
}

// The window hears a touch anywhere on the page, and after the scene does. So this also stops a
// stroke that has only just begun, if its finger isn't the first one down.
task watch_for_second_touch {
  window.on_pointerdown(event => {
    if @hold is :pointer(held) and gesture.is_second_touch(event, held.id) {
      interrupt(:second_touch)
    }
  })
}

task watch_for_blur {
  loop {
    await Window.wait_for(["blur"])
    interrupt(:window_left)
  }
}

fn point_of(event: PointerEvent) -> Point {
  in_scene = Point {}.plus(Point { x: event.x, y: event.y }, times: layout.width / event.width)
  in_scene.plus(layout.door_origin(game.work), times: -1.0)
}

pub fn press_down(event: PointerEvent) {
  // If the pointer that's down lands again, its release was missed, so it starts afresh.
  if event.button != 0 or (@hold is :pointer(held) and held.id != event.id) { return }
  (pointer, point) = (Pointer.of(event), point_of(event))
  pressed = gesture.spot_near(@edges, point)
  notice.clear()
  @hold = :pointer(Press {
    id: event.id,
    pointer,
    drag: Drag(@edges, point, pointer.slack(event.width)),
    is_at_ear: pressed == @spot,
    scene: Placement.of_scene(event),
  })

  move_to(pressed)
}

pub fn follow(event: PointerEvent) {
  match @hold {
    :free => move_to(gesture.spot_near(@edges, point_of(event)))
    :pointer(held) => if held.id == event.id { drag_on(held, event) }
    :keys(_) => {}
  }
}

fn drag_on(take held: Press, event: PointerEvent) {
  if not held.scene.is_near(Placement.of_scene(event)) { return interrupt(:scene_moved) }
  point = point_of(event)
  held.drag.follow(@edges, point)
  @hold = :pointer(held)

  // A tap is on the place where it landed, though it may wobble as far as the next spot.
  if held.drag.is_tap and held.pointer != :mouse { return }
  move_to(gesture.spot_near(@edges, point))
}

pub fn lift(event: PointerEvent) {
  if not @hold.is_held_by(event.id) { return }
  shown = @stroke
  follow(event)
  :pointer(held) = @hold else return
  if game.is_on_bench {
    // A pointer can skid as it lifts, and that mustn't add to what the blue line showed.
    cut(rim.overlap(shown, @stroke))
  } else if held.is_at_ear and held.drag.is_tap {
    lay_or_peel_felt()
  }

  @hold = :free
}

// A finger leaves whenever it lifts, as a stylus may, so only a mouse takes the tool away with it.
pub fn leave(event: PointerEvent) {
  if Pointer.of(event) == :mouse and @hold is :free { @spot = none }
}

// A plane that has been set down stays on its edge.
pub fn step_toward(side: Edge) {
  if @hold is :pointer(_) { return }
  notice.clear()
  next = if @spot is some(here) { rim.toward(here, side) } else { side.first }
  if @hold is :keys(start) and rim.edge_of(start) != rim.edge_of(next) { return }
  move_to(next)
}

// The plane stays at its spot for another try, but the ear goes back to the hallway.
pub fn step_back() {
  interrupt(:escape)
  if not game.is_on_bench { @spot = none }
}

pub fn use_tool() {
  if @hold is :pointer(_) { return }
  notice.clear()
  if not game.is_on_bench {
    lay_or_peel_felt()
  } else if @hold is :keys(_) {
    cut(@stroke)
    @hold = :free
  } else if @spot is some(here) {
    @hold = :keys(here)
  }
}

fn cut(wanted: Stretch?) {
  if wanted is some(stroke) {
    if game.work.door.has_wood_under(stroke) {
      game.make(:plane(stroke))
    } else {
      notice.show(:too_deep)
    }
  } else {
    notice.show(:no_stroke)
  }
}

fn lay_or_peel_felt() {
  :ear(place) = ear.listener else return
  if game.is_over { return }
  move: Move = if game.work.felt.covers(place) { :peel_felt(place) } else { :lay_felt(place) }
  if not game.make(move) { notice.show(:out_of_felt) }
}
