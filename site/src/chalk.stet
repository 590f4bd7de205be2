// Chalk on the frame rubs off wherever the door binds, and shows roughly how much has to come off.
import ./door { Depth, Door, Frame }
import ./rim { Spot, spot_count }

// A mark is drawn as lines along the edge, one for each shaving that is sure to be needed.
pub table Mark | lines: Size | meaning: Str {
  clean        | 0           | "clear"
  rub          | 1           | "1"
  bind         | 2           | "2 or 3"
  jam          | 4           | "4 or more"
}

table mark_for(excess: Size) -> Mark {
  0     => :clean
  1     => :rub
  2..=3 => :bind
  else  => :jam
}

// The marks that a door took, and how far it had been planed by then.
pub type Chalk { pub readonly marks: [Mark; spot_count], cuts_then: [Depth; spot_count] }

pub fn Chalk.rub(door: Door, frame: Frame) -> Chalk {
  claim result.is_honest(door, frame) and result.is_fresh(door)
  claim every spot in 0..spot_count {
    (result.lines_left(door, spot) > 0) == (door.clearance(frame, spot) < 0)
  }

  var marks: [Mark; spot_count] = [Mark.clean; spot_count]
  for spot in 0..spot_count { marks[spot] = mark_for(door.excess(frame, spot)) }
  Chalk { marks, cuts_then: door.cuts }
}

pub fn Chalk.is_fresh(self, door: Door) -> Bool { @cuts_then == door.cuts }

fn Chalk.shavings_since(self, door: Door, spot: Spot) -> Int { door.cuts[spot] - @cuts_then[spot] }

// Each shaving takes one line with it.
pub fn Chalk.lines_left(self, door: Door, spot: Spot) -> Size {
  max(0, @marks[spot].lines - @shavings_since(door, spot))
}

// The shavings that were taken on a guess, after the lines had gone.
pub fn Chalk.guesses(self, door: Door, spot: Spot) -> Size {
  max(0, @shavings_since(door, spot) - @marks[spot].lines)
}

// No line asks for a shaving that the door doesn't need.
pub spec fn Chalk.is_honest(self, door: Door, frame: Frame) -> Bool {
  every spot in 0..spot_count { @lines_left(door, spot) <= door.excess(frame, spot) }
}
