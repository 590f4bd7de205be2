// What the player's hand is doing at the rim. A cut can't be undone, so it's made only when the
// hand lifts, and anything that interrupts it leaves the door alone.
import ./door
import ./game
import ./layout
import ./outline { Point }
import ./rim { Spot, Stretch }

// A pointer that is down, where it was pressed, and where it is now.
data Press { id: Int, from: Point, to: Point }

var press: Press? = none

// The spot that the tool is at, if it's at the rim at all.
pub var spot: Spot? = none

// Why the last thing that was tried did nothing.
pub var notice: Text? = none

pub live edges = layout.door_outline(game.work)

// The shaving that would come off if the hand lifted now.
pub live stroke: Stretch? = pending_stroke()

fn pending_stroke() -> Stretch? {
  if not game.is_on_bench { return none }
  held = try @press
  @edges.stroke(held.from, held.to)
}

fn point_of(event: PointerEvent) -> Point {
  in_scene = Point {}.plus(Point { x: event.x, y: event.y }, times: layout.width / event.width)
  in_scene.plus(layout.door_origin(game.work), times: -1.0)
}

pub fn press_down(event: PointerEvent) {
  if event.button != 0 or @press is not none { return }
  point = point_of(event)
  @notice = none
  @spot = @edges.spot_near(point)
  @press = Press { id: event.id, from: point, to: point }
}

pub fn follow(event: PointerEvent) {
  point = point_of(event)
  if @press is some(held) {
    if held.id != event.id { return }
    @press = Press { ..held, to: point }
  }

  @spot = @edges.spot_near(point)
}

pub fn lift(event: PointerEvent) {
  if @press?.id != event.id { return }
  follow(event)
  if game.is_on_bench { cut() }
  @press = none
}

// A finger leaves whenever it lifts, so only a mouse takes the tool away with it.
pub fn leave(event: PointerEvent) {
  if not event.touch and @press is none { @spot = none }
}

pub fn let_go() { @press = none }

fn cut() {
  if @stroke is some(stroke) {
    cuts = game.work.door.cuts[stroke.first..stroke.last + 1]
    if cuts.all(depth => depth == door.deepest_cut) {
      @notice = "The plane can't go any deeper there."
    } else {
      game.make(:plane(stroke))
    }
  } else {
    @notice = "Nothing came off. Drag along one edge, and stay close to it."
  }
}

pub fn carry_door() {
  let_go()
  @spot = none
  @notice = none
  game.make(if game.is_on_bench { :hang } else { :take_down })
}
