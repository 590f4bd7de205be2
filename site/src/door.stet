// The door, its frame, and whether the one fits the other.
//
// Positions are in tenths of a millimeter, outward from the edge of a new door that has no shims.
// Both outlines run straight from each spot to the next.
//
// The claims here spell out their numbers, so that a slip in a constant can't change them too.
import ./rim { Spot, Stretch, spot_count }

// A shaving and a shim are each one millimeter thick.
pub const millimeter = 10
pub const deepest_cut = 12
pub const most_shims = 4

// The hinges are ten rows apart, so a shim's tilt comes to a whole tenth of a millimeter a row.
pub table Hinge | row: Int {
  upper         | 2
  lower         | 12
}

pub type ShimCount = Int where 0 <= it <= most_shims
pub data Shims { upper: ShimCount = 0, lower: ShimCount = 0 }

pub fn Shims.behind(self, hinge: Hinge) -> ShimCount {
  if hinge == :upper { @upper } else { @lower }
}

pub fn Shims.set(edit self, hinge: Hinge, count: ShimCount) {
  if hinge == :upper { @upper = count } else { @lower = count }
}

// How far the shims push this row of the door toward the latch.
pub fn Shims.push(self, row: Int) -> Int {
  @upper * (Hinge.lower.row - row) + @lower * (row - Hinge.upper.row)
}

// How far the tilt lowers this column of the door.
pub fn Shims.drop(self, column: Int) -> Int { (@upper - @lower) * column }

// How far the shims move this spot outward.
pub fn Shims.shift(self, spot: Spot) -> Int {
  // Spots 9 and 41 are level with the upper hinge, and 0 and 28 are in the hinges' column.
  spec lean = @upper - @lower
  claim result == match spot {
    0..=6 => -lean * spot
    7..=21 => 10 * @upper - lean * (spot - 9)
    22..=28 => lean * (28 - spot)
    else => -10 * @upper + lean * (41 - spot)
  }

  place = rim.place_of(spot)
  match rim.edge_of(spot) {
    :top => -@drop(place)
    :latch => @push(place)
    :bottom => @drop(place)
    :hinge => -@push(place)
  }
}

// Shims move the door as one piece. They never stretch, bend or skew it.
pub proof fn shims_only_move_the_door(shims: Shims) {
  // At each hinge, it moves a millimeter toward the latch for each shim there.
  claim shims.shift(41) == -10 * shims.upper and shims.shift(31) == -10 * shims.lower

  // What one edge gains, the edge across from it loses.
  claim every column in 0..7 { shims.shift(column) + shims.shift(28 - column) == 0 }
  claim every row in 0..15 { shims.shift(7 + row) + shims.shift(43 - row) == 0 }

  // All four edges stay straight, and turn by the same angle.
  claim every spot in 0..44 {
    spot is 6 | 21 | 28 | 43
      or shims.shift(spot + 1) - shims.shift(spot) == shims.lower - shims.upper
  }
}

// No frame is so tight that the plane can't reach it.
pub type Position = Int where -deepest_cut * millimeter <= it <= deepest_cut * millimeter
pub data Frame { outline: [Position; spot_count] }

pub type Depth = Int where 0 <= it <= deepest_cut

// `cuts` counts the shavings that have come off each spot. Only `plane` can change it.
pub type Door { pub readonly cuts: [Depth; spot_count], pub shims: Shims }
  // Wood never grows back, whatever methods a door is given later.
  claim every method {
    every spot in 0..spot_count { @cuts[spot] >= old @cuts[spot] }
  }

pub fn Door.new() -> Door {
  claim every spot in 0..44 { result.cuts[spot] == 0 and result.reach(spot) == 0 }

  Door { cuts: [0; spot_count], shims: Shims {} }
}

// Whether this stroke would take anything off.
pub fn Door.has_wood_under(self, stroke: Stretch) -> Bool {
  claim result == any spot in stroke.first..=stroke.last { @cuts[spot] < 12 }

  @cuts[stroke.first..stroke.last + 1].any(depth => depth < deepest_cut)
}

// Takes one shaving off the stretch, except where the door is already as thin as it can go.
pub fn Door.plane(edit self, stroke: Stretch) {
  claim every spot in 0..spot_count {
    before = old @cuts[spot]
    @cuts[spot] == if stroke.covers(spot) and before < 12 { before + 1 } else { before }
  }

  claim @shims == old @shims
  claim @cuts.sum() >= old @cuts.sum() + if old @has_wood_under(stroke) { 1 } else { 0 }

  // The edge never moves outward, and it moves inward by a whole millimeter or not at all.
  claim every spot in 0..44 { old @reach(spot) - @reach(spot) is 0 | 10 }

  for spot in stroke.first..=stroke.last { @cuts[spot] = min(@cuts[spot] + 1, deepest_cut) }
}

// Wherever a cut is deeper than the one before it on its edge, that many strokes must have begun.
// This adds up those steps, clockwise from `spot`.
pub spec fn steps_from(cuts: [Depth; spot_count], spot: Size) -> Int {
  if spot >= 44 { return 0 }
  before = if spot is 0 | 7 | 22 | 29 { 0 } else { cuts[spot - 1] }
  max(0, cuts[spot] - before) + steps_from(cuts, spot + 1)
}

// Where the door's edge is at this spot.
pub fn Door.reach(self, spot: Spot) -> Int {
  // Putting the shavings back would give the edge of a new door with the same shims.
  claim result + 10 * @cuts[spot] == @shims.shift(spot)

  @shims.shift(spot) - @cuts[spot] * millimeter
}

// The room between the door and the frame, which is negative where they collide.
pub fn Door.clearance(self, frame: Frame, spot: Spot) -> Int {
  // Moving the door's edge out by this much would bring it exactly to the frame.
  claim @reach(spot) + result == frame.outline[spot]

  frame.outline[spot] - @reach(spot)
}

// How many more shavings this spot needs before it clears the frame.
pub fn Door.excess(self, frame: Frame, spot: Spot) -> Size {
  claim @clearance(frame, spot) + result * 10 >= 0
  claim result == 0 or @clearance(frame, spot) + (result - 1) * 10 < 0

  max(0, -@clearance(frame, spot)).ceil_div(millimeter)
}

// The gap at this spot, in whole millimeters. The door stop covers anything less than one.
pub fn Door.gap(self, frame: Frame, spot: Spot) -> Size {
  claim result * 10 <= max(0, @clearance(frame, spot)) < (result + 1) * 10

  max(0, @clearance(frame, spot)) / millimeter
}

// The excess at the tightest spot, which is what holds the door open.
pub fn Door.worst_excess(self, frame: Frame) -> Size {
  claim every spot in 0..spot_count { @excess(frame, spot) <= result }
  claim result == 0 or any spot in 0..spot_count { @excess(frame, spot) == result }

  var worst = 0
  for spot in 0..spot_count { worst = max(worst, @excess(frame, spot)) }
  worst
}

pub fn Door.fits(self, frame: Frame) -> Bool {
  claim result == every spot in 0..spot_count { @reach(spot) <= frame.outline[spot] }

  @worst_excess(frame) == 0
}

// A door that fits is inside the frame between the spots too. The point in question divides the way
// from one spot to the next in the ratio of `behind` to `ahead`.
pub proof fn whole_outline_fits(door: Door, frame: Frame, spot: Spot, behind: Size, ahead: Size) {
  require door.fits(frame), spot < rim.edge_of(spot).last
  claim ahead * door.reach(spot) + behind * door.reach(spot + 1)
    <= ahead * frame.outline[spot] + behind * frame.outline[spot + 1]
}
