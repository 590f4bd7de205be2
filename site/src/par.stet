// The fewest strokes with which a new door can score 100 in a frame.
import ./door { Depth, Door, Frame, Shims }
import ./felt
import ./fitting { Fitting }
import ./rim { spot_count }

// `shims` is a setting with which it can be done.
pub data Par { strokes: Int, shims: Shims }

// It's none if no door can be sealed with this many strips of felt.
pub fn of(frame: Frame, strips: Size) -> Par? {
  claim never panics except ["deep recursion"]
  claim terminates
  claim every shims: Shims { is_as_good(result, fewest_with(frame, shims, strips), shims) }

  var best: Par? = none
  for upper in 0..=door.most_shims {
    for lower in 0..=door.most_shims {
      invariant every tried: Shims {
        (tried.upper, tried.lower) >= (upper, lower)
          or is_as_good(best, fewest_with(frame, tried, strips), tried)
      }

      shims = Shims { upper, lower }
      strokes = fewest_with(frame, shims, strips) else continue
      found = Par { strokes, shims }
      if best?.is_after(found) else true { best = found }
    }
  }

  best
}

// Of the settings that tie, the one to give has the fewest shims in all, and then the fewest upper.
fn Par.is_after(self, other: Par) -> Bool {
  (@strokes, @shims.upper + @shims.lower, @shims.upper)
    > (other.strokes, other.shims.upper + other.shims.lower, other.shims.upper)
}

// The shavings that leave a spot with no gap and no bind. It's negative where there's a gap
// already. Outside these limits, neither felt nor the plane can seal the spot.
type Need = Int where -felt.thickness <= it <= door.deepest_cut

fn fewest_with(frame: Frame, shims: Shims, strips: Size) -> Int? {
  fewest_from(try needs_of(frame, shims), 0, 0, 0, strips)
}

fn needs_of(frame: Frame, shims: Shims) -> [Need; spot_count]? {
  claim never panics
  claim (result is not none)
    == every spot in 0..44 { -120 <= frame.outline[spot] - shims.shift(spot) < 40 }
  claim if result is some(needs) {
    every spot in 0..44 {
      0 <= frame.outline[spot] - shims.shift(spot) + 10 * needs[spot] < 10
    }
  }

  var uncut = Door()
  uncut.shims = shims
  var needs: [Need; spot_count] = [0; spot_count]
  for spot in 0..spot_count {
    needs[spot] = try Need.of(uncut.excess(frame, spot) - uncut.gap(frame, spot))
  }

  needs
}

// The fewest strokes that have to begin at this spot or a later one, going clockwise. The spot
// before was cut to `depth`, felt has been laid up to `bare_from`, and `strips` are left.
//
// A bare spot takes just what it needs. Under felt it can take more, so there every stroke that it
// can bear carries on, which may save beginning another further along.
fn fewest_from(
  needs: [Need; spot_count],
  spot: Int,
  depth: Depth,
  bare_from: Int,
  strips: Size,
) -> Int? {
  proved require 0 <= spot <= spot_count
  decreases (spot_count - spot, strips)
  claim never panics except ["deep recursion"]
  claim terminates
  claim if result is some(strokes) { 0 <= strokes <= 12 * (44 - spot) }

  if spot == spot_count { return 0 }
  (need, edge) = (needs[spot], rim.edge_of(spot))
  arriving = if spot == edge.first { 0 } else { depth }
  is_felted = spot < bare_from
  cut = if is_felted { arriving.clamp(need, need + felt.thickness) } else { need }
  rest = if cut < 0 { none } else { fewest_from(needs, spot + 1, cut, bare_from, strips) }
  as_it_is = rest.map(later => max(0, cut - arriving) + later)

  // A strip is only worth starting where there's a gap, or where a stroke would have to stop.
  if is_felted or strips == 0 or need >= arriving { return as_it_is }
  lesser(as_it_is, fewest_from(needs, spot, depth, min(spot + 2, edge.last) + 1, strips - 1))
}

fn lesser(a: Int?, b: Int?) -> Int? { min(a else return b, b else return a) }

// Whether this par takes no more strokes than these shims do, and at a tie is the better hint.
spec fn is_as_good(best: Par?, strokes: Int?, shims: Shims) -> Bool {
  count = strokes else return true
  found = best else return false
  (theirs, ours) = (shims.upper + shims.lower, found.shims.upper + found.shims.lower)
  if found.strokes != count { return found.strokes < count }
  ours < theirs or (ours == theirs and found.shims.upper <= shims.upper)
}

// No door scores 100 in fewer strokes than par. Nor does one make par with fewer shims than the
// hint gives, or with as many in all and fewer upper.
pub proof fn is_never_beaten(work: Fitting) {
  require work.leaks().quietness() == 100
  claim is_as_good(of(work.frame, work.felt.supply), work.stroke_count, work.door.shims)

  fitting.full_marks_need_a_close_fit(work)
  if needs_of(work.frame, work.door.shims) is some(needs) {
    search_keeps_up(work, needs, 0, 0, 0, work.felt.supply)
  }

  (frame, shims, strips) = (work.frame, work.door.shims, work.felt.supply)
  prove fewest_with(frame, shims, strips) is some(fewest) and fewest <= work.stroke_count
}

// The door's steps from this spot on, if the spot before it had been cut to `depth`.
spec fn steps_after(leaf: Door, spot: Size, depth: Int) -> Int {
  if spot >= 44 { return 0 }
  arriving = if spot is 0 | 7 | 22 | 29 { 0 } else { depth }
  max(0, leaf.cuts[spot] - arriving) + door.steps_from(leaf.cuts, spot + 1)
}

// From any spot on, the search does as well as this sealed door, so long as it has a strip for each
// of the door's that lies ahead.
proof fn search_keeps_up(
  work: Fitting,
  needs: [Need; spot_count],
  spot: Size,
  depth: Depth,
  bare_from: Int,
  strips: Size,
) {
  require spot <= 44
  require every place in 0..44 {
    0 <= work.door.cuts[place] - needs[place] <= if work.felt.covers(place) { 3 } else { 0 }
  }

  require strips >= work.felt.strips.count(strip => strip.last >= max(spot, bare_from))
  decreases (44 - spot, strips)
  claim fewest_from(needs, spot, depth, bare_from, strips) is some(strokes)
    and strokes <= steps_after(work.door, spot, depth)

  if spot == 44 { return }
  (need, edge) = (needs[spot], rim.edge_of(spot))
  arriving = if spot == edge.first { 0 } else { depth }
  if spot < bare_from {
    search_keeps_up(work, needs, spot + 1, arriving.clamp(need, need + 3), bare_from, strips)
  } else if need >= arriving or not work.felt.covers(spot) {
    search_keeps_up(work, needs, spot + 1, need, bare_from, strips)
  } else {
    search_keeps_up(work, needs, spot, depth, min(spot + 2, edge.last) + 1, strips - 1)
  }
}
