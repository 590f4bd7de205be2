// Where things stand in the scene.
import ./door { Door, Shims }
import ./fitting { Fitting }
import ./outline { Outline, Point }

pub const width = 1000.0
pub const height = 800.0
pub const floor = 712.0

pub const doorway = Point { x: 150.0, y: 84.0 }
pub const bench = Point { x: 630.0, y: 84.0 }

pub fn door_origin(work: Fitting) -> Point {
  if work.stage == :on_bench { bench } else { doorway }
}

// The shims stay in the hinges, so the door stands straight on the bench.
pub fn door_as_seen(work: Fitting) -> Door {
  var seen = work.door
  if work.stage == :on_bench { seen.shims = Shims {} }
  seen
}

pub fn door_outline(work: Fitting) -> Outline { Outline.of_door(door_as_seen(work)) }
