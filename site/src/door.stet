// The door, its frame, and whether the one fits the other.
//
// Positions are in tenths of a millimeter, outward from the edge of a new door that has no shims.
// Both outlines run straight from each spot to the next.
import ./rim { Spot, Stretch, spot_count }

// A shaving and a shim are each one millimeter thick.
pub const millimeter = 10
pub const deepest_cut = 12
pub const most_shims = 4

// The hinges are ten rows apart, so a shim's tilt comes to a whole tenth of a millimeter a row.
pub table Hinge | row: Int {
  upper         | 2
  lower         | 12
}

pub type ShimCount = Int where 0 <= it <= most_shims
pub data Shims { upper: ShimCount = 0, lower: ShimCount = 0 }

pub fn Shims.behind(self, hinge: Hinge) -> ShimCount {
  if hinge == :upper { @upper } else { @lower }
}

pub fn Shims.set(edit self, hinge: Hinge, count: ShimCount) {
  if hinge == :upper { @upper = count } else { @lower = count }
}

// How far the shims push this row of the door toward the latch.
pub fn Shims.push(self, row: Int) -> Int {
  @upper * (Hinge.lower.row - row) + @lower * (row - Hinge.upper.row)
}

// How far the tilt lowers this column of the door.
pub fn Shims.drop(self, column: Int) -> Int { (@upper - @lower) * column }

// How far the shims move this spot outward.
pub fn Shims.shift(self, spot: Spot) -> Int {
  place = rim.place_of(spot)
  match rim.edge_of(spot) {
    :top => -@drop(place)
    :latch => @push(place)
    :bottom => @drop(place)
    :hinge => -@push(place)
  }
}

// No frame is so tight that the plane can't reach it.
pub type Position = Int where -deepest_cut * millimeter <= it <= deepest_cut * millimeter
pub data Frame { outline: [Position; spot_count] }

pub type Depth = Int where 0 <= it <= deepest_cut

// `cuts` counts the shavings that have come off each spot. Only `plane` can change it.
pub type Door { pub readonly cuts: [Depth; spot_count], pub shims: Shims }

pub fn Door.new() -> Door { Door { cuts: [0; spot_count], shims: Shims {} } }

// Takes one shaving off the stretch, except where the door is already as thin as it can go.
pub fn Door.plane(edit self, stroke: Stretch) {
  claim every spot in 0..spot_count {
    before = old @cuts[spot]
    @cuts[spot] == if stroke.covers(spot) and before < deepest_cut { before + 1 } else { before }
  }

  claim @shims == old @shims

  for spot in stroke.first..=stroke.last { @cuts[spot] = min(@cuts[spot] + 1, deepest_cut) }
}

// Where the door's edge is at this spot.
pub fn Door.reach(self, spot: Spot) -> Int { @shims.shift(spot) - @cuts[spot] * millimeter }

// The room between the door and the frame, which is negative where they collide.
pub fn Door.clearance(self, frame: Frame, spot: Spot) -> Int { frame.outline[spot] - @reach(spot) }

// How many more shavings this spot needs before it clears the frame.
pub fn Door.excess(self, frame: Frame, spot: Spot) -> Size {
  claim @clearance(frame, spot) + result * millimeter >= 0
  claim result == 0 or @clearance(frame, spot) + (result - 1) * millimeter < 0

  max(0, -@clearance(frame, spot)).ceil_div(millimeter)
}

// The gap at this spot, in whole millimeters. The door stop covers anything less than one.
pub fn Door.gap(self, frame: Frame, spot: Spot) -> Size {
  claim result * millimeter <= max(0, @clearance(frame, spot)) < (result + 1) * millimeter

  max(0, @clearance(frame, spot)) / millimeter
}

// The excess at the tightest spot, which is what holds the door open.
pub fn Door.worst_excess(self, frame: Frame) -> Size {
  claim every spot in 0..spot_count { @excess(frame, spot) <= result }
  claim result == 0 or any spot in 0..spot_count { @excess(frame, spot) == result }

  var worst = 0
  for spot in 0..spot_count { worst = max(worst, @excess(frame, spot)) }
  worst
}

pub fn Door.fits(self, frame: Frame) -> Bool {
  claim result == every spot in 0..spot_count { @reach(spot) <= frame.outline[spot] }

  @worst_excess(frame) == 0
}

// A door that fits is inside the frame between the spots too. The point in question divides the way
// from one spot to the next in the ratio of `behind` to `ahead`.
pub proof fn whole_outline_fits(door: Door, frame: Frame, spot: Spot, behind: Size, ahead: Size) {
  require door.fits(frame), spot < rim.edge_of(spot).last
  claim ahead * door.reach(spot) + behind * door.reach(spot + 1)
    <= ahead * frame.outline[spot] + behind * frame.outline[spot + 1]
}

// No mistake leaves a door that can never shut.
pub proof fn enough_planing_always_fits(door: Door, frame: Frame) {
  require door.shims == Shims {}, door.cuts.all(cut => cut == deepest_cut)
  claim door.fits(frame)
}
