// Strips of felt, stuck to the frame. They squash flat, so they never keep the door from shutting.
import ./rim { Spot, Stretch }

// The millimeters of gap that felt fills. A second layer adds nothing.
pub const thickness = 3

// A strip is three spots long. One that would run past a corner slides back onto its edge.
pub fn strip_at(spot: Spot) -> Stretch {
  claim result.covers(spot) and result.last - result.first == 2

  edge = rim.edge_of(spot)
  middle = spot.clamp(edge.first + 1, edge.last - 1)
  Stretch { first: middle - 1, last: middle + 1 }
}

pub type Felt { pub readonly strips: List<Stretch>, pub readonly supply: Size }
  claim @strips.size <= @supply
  claim every strip in @strips { strip.last - strip.first == 2 }

pub fn Felt.new(supply: Size) -> Felt { Felt { strips: [], supply } }

pub fn Felt.spare(self) -> Size { @supply - @strips.size }

pub fn Felt.covers(self, spot: Spot) -> Bool {
  claim result == any strip in @strips { strip.first <= spot <= strip.last }

  @strips.any(strip => strip.covers(spot))
}

pub fn Felt.lay(edit self, spot: Spot) {
  require @spare() > 0
  claim @strips == old @strips + [strip_at(spot)] and @supply == old @supply

  @strips.push(strip_at(spot))
}

// Peeled strips can be used again.
pub fn Felt.peel(edit self, spot: Spot) {
  claim not @covers(spot) and @supply == old @supply
  claim @strips == (old @strips).filter(strip => spot < strip.first or spot > strip.last)

  @strips.retain(strip => not strip.covers(spot))
}

// What stays open of a gap at this spot.
pub fn Felt.narrow(self, spot: Spot, gap: Size) -> Size {
  // Felt fills 3 mm of the gap, or all of a narrower one, and does nothing where it isn't.
  claim gap - result == if @covers(spot) { min(gap, 3) } else { 0 }

  if @covers(spot) { max(0, gap - thickness) } else { gap }
}
