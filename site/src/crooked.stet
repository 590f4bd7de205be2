// Builds crooked frames. Each is described from its answer, so that there always is one.
import random
import ./door { Frame, Position, Shims }
import ./felt
import ./rim { Edge, Spot, Stretch, spot_count }

// How much too big the door is along one edge, in tenths of a millimeter. It runs from `start` at
// the top or left to `end` at the other corner, with `bow` more in the middle.
pub data Overhang { start: Int = 0, end: Int = 0, bow: Int = 0 }

fn Overhang.at(self, place: Int, last: Int) -> Int {
  straight = (@start * (last - place) + @end * place) / last
  straight + 4 * @bow * place * (last - place) / (last * last)
}

// A piece is missing from the frame here, so there's a gap that only felt can close.
pub data Dent { stretch: Stretch, depth: Int }

pub data Crookedness {
  best_shims: Shims,
  top: Overhang,
  latch: Overhang,
  bottom: Overhang,
  hinge: Overhang,
  dents: List<Dent> = [],
}

pub fn Crookedness.frame(self) -> Frame {
  var outline: [Position; spot_count] = [0; spot_count]
  for spot in rim.spots { outline[spot] = @best_shims.shift(spot) + @room_at(spot) }
  Frame { outline }
}

fn Crookedness.room_at(self, spot: Spot) -> Int {
  if @dents.first_where(dent => dent.stretch.covers(spot)) is some(dent) { return dent.depth }
  edge = rim.edge_of(spot)
  -@overhang(edge).at(rim.place_of(spot), edge.last - edge.first)
}

fn Crookedness.overhang(self, edge: Edge) -> Overhang {
  match edge {
    :top => @top
    :latch => @latch
    :bottom => @bottom
    :hinge => @hinge
  }
}

// The same seed always gives the same frame.
pub fn from_seed(seed: Int) -> Crookedness {
  var rng = random.new(seed)
  Crookedness {
    best_shims: Shims {
      upper: rng.below(door.most_shims + 1),
      lower: rng.below(door.most_shims + 1),
    },
    top: any_overhang(edit rng, 40),
    latch: any_overhang(edit rng, 40),
    bottom: any_overhang(edit rng, 30),
    hinge: any_overhang(edit rng, 10),
    dents: [any_dent(edit rng)],
  }
}

// One end only just touches, so that the wrong shims open a gap there.
fn any_overhang(edit rng: random.Rng, most: Int) -> Overhang {
  (rise, bow) = (rng.below(most), rng.below(most))
  if rng.chance(0.5) { Overhang { start: rise, bow } } else { Overhang { end: rise, bow } }
}

fn any_dent(edit rng: random.Rng) -> Dent {
  Dent { stretch: felt.strip_at(rng.below(spot_count)), depth: 15 + rng.below(20) }
}
