// The rim of the door, divided into spots of equal length. They are numbered clockwise from the top
// left corner, and the hinges are on the left.

pub const columns = 7
pub const rows = 15
pub const spot_count = 2 * (columns + rows)

pub type Spot = Int where 0 <= it < spot_count

pub const spots: List<Spot> = List.filled_by(spot_count, spot => spot)

pub table Edge | first: Spot | last: Spot | label: Str {
  top          | 0           | 6          | "top"
  latch        | 7           | 21         | "latch side"
  bottom       | 22          | 28         | "bottom"
  hinge        | 29          | 43         | "hinge side"
}

pub fn edge_of(spot: Spot) -> Edge {
  claim result.first <= spot <= result.last

  if spot <= Edge.top.last { return :top }
  if spot <= Edge.latch.last { return :latch }
  if spot <= Edge.bottom.last { :bottom } else { :hinge }
}

pub fn Edge.is_upright(self) -> Bool { self is :latch | :hinge }

// Counts from the left on the top and the bottom, and from the top on the two sides.
pub fn place_of(spot: Spot) -> Int {
  claim 0 <= result < rows

  edge = edge_of(spot)
  if edge is :top | :latch { spot - edge.first } else { edge.last - spot }
}

// The spot that is `steps` further clockwise.
pub fn around(spot: Spot, steps: Int) -> Spot { (spot + steps).floor_mod(spot_count) }

// The next spot on the way to an edge. From the edge opposite, that's straight across the door.
pub fn toward(spot: Spot, side: Edge) -> Spot {
  edge = edge_of(spot)
  match (Int(side) - Int(edge)).floor_mod(4) {
    0 => spot
    1 => around(spot, 1)
    2 => side.last - (spot - edge.first)
    else => around(spot, -1)
  }
}

// How many steps apart two spots are, by the shorter way around.
pub fn distance(a: Spot, b: Spot) -> Int {
  claim 0 <= result <= 22
  claim (a + result) % 44 == b or (b + result) % 44 == a

  apart = (a - b).abs()
  min(apart, spot_count - apart)
}

// A straight run of spots, which never turns a corner.
pub data Stretch { first: Spot, last: Spot } where first <= last and edge_of(first) == edge_of(last)

pub fn Stretch.between(a: Spot, b: Spot) -> Stretch? {
  claim (result is none) == (edge_of(a) != edge_of(b))
  claim if result is some(run) {
    (run.first, run.last) == if a < b { (a, b) } else { (b, a) }
  }

  if edge_of(a) != edge_of(b) { return none }
  Stretch { first: min(a, b), last: max(a, b) }
}

pub fn Stretch.covers(self, spot: Int) -> Bool {
  claim result == not (spot < @first or spot > @last)

  @first <= spot <= @last
}

pub fn Stretch.edge(self) -> Edge { edge_of(@first) }

// The spots that are in both, if there are any.
pub fn overlap(a: Stretch?, b: Stretch?) -> Stretch? {
  claim every spot: Spot {
    (result is some(both) and both.covers(spot))
      == (a is some(one) and one.covers(spot) and b is some(other) and other.covers(spot))
  }

  (some(one), some(other)) = (a, b) else return none
  (first, last) = (max(one.first, other.first), min(one.last, other.last))
  if first <= last { Stretch { first, last } } else { none }
}
