// Builds crooked frames. Each is described from its answer, so that there always is one.
import random
import ./door { Frame, Position, Shims }
import ./felt
import ./rim { Edge, Spot, Stretch, spot_count }

// How much too big the door is along one edge, in tenths of a millimeter. It runs from `start` at
// the top or left to `end` at the other corner, with `bow` more in the middle.
pub data Overhang { start: Int = 0, end: Int = 0, bow: Int = 0 }

// Whether it stays between 7 mm too small and `most` too big, from one corner to the other.
spec fn Overhang.is_within(self, most: Int) -> Bool {
  min(@start, @end) + min(@bow, 0) >= -70 and max(@start, @end) + max(@bow, 0) <= most
}

fn Overhang.at(self, place: Int, last: Int) -> Int {
  proved require last is 6 | 14, 0 <= place <= last, @is_within(90)
  claim min(@start, @end) + min(@bow, 0) <= result <= max(@start, @end) + max(@bow, 0)

  straight = (@start * (last - place) + @end * place) / last
  prove min(@start, @end) <= straight <= max(@start, @end)
  prove 0 <= 4 * place * (last - place) <= last * last
  straight + 4 * @bow * place * (last - place) / (last * last)
}

// A piece is missing from the frame here, so there's a gap that only felt can close.
pub data Dent { stretch: Stretch, depth: Int }

pub data Crookedness {
  best_shims: Shims,
  top: Overhang,
  latch: Overhang,
  bottom: Overhang,
  hinge: Overhang,
  dents: List<Dent> = [],
}

// These limits keep a frame within the plane's reach, whatever its best shims are.
pub spec fn Crookedness.is_within_reach(self) -> Bool {
  @top.is_within(90)
    and @bottom.is_within(90)
    and @latch.is_within(90)
    and @hinge.is_within(70)
    and every dent in @dents { 0 <= dent.depth <= 70 }
}

pub fn Crookedness.frame(self) -> Frame {
  proved require @is_within_reach()
  claim never panics

  var outline: [Position; spot_count] = [0; spot_count]
  for spot in rim.spots { outline[spot] = @best_shims.shift(spot) + @room_at(spot) }
  Frame { outline }
}

fn Crookedness.room_at(self, spot: Spot) -> Int {
  proved require @is_within_reach()

  if @dents.first_where(dent => dent.stretch.covers(spot)) is some(dent) { return dent.depth }
  edge = rim.edge_of(spot)
  -@overhang(edge).at(rim.place_of(spot), edge.last - edge.first)
}

fn Crookedness.overhang(self, edge: Edge) -> Overhang {
  match edge {
    :top => @top
    :latch => @latch
    :bottom => @bottom
    :hinge => @hinge
  }
}

// The same seed always gives the same frame.
pub fn from_seed(seed: Int) -> Crookedness {
  claim result.is_within_reach()

  var rng = random.new(seed)
  Crookedness {
    best_shims: Shims {
      upper: rng.below(door.most_shims + 1),
      lower: rng.below(door.most_shims + 1),
    },
    top: any_overhang(edit rng, 40),
    latch: any_overhang(edit rng, 40),
    bottom: any_overhang(edit rng, 30),
    hinge: any_overhang(edit rng, 10),
    dents: [any_dent(edit rng)],
  }
}

// One end only just touches, so that the wrong shims open a gap there.
fn any_overhang(edit rng: random.Rng, most: Int) -> Overhang {
  (rise, bow) = (rng.below(most), rng.below(most))
  if rng.chance(0.5) { Overhang { start: rise, bow } } else { Overhang { end: rise, bow } }
}

fn any_dent(edit rng: random.Rng) -> Dent {
  Dent { stretch: felt.strip_at(rng.below(spot_count)), depth: 15 + rng.below(20) }
}
