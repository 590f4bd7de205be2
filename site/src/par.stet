// The fewest strokes with which a new door can score 100 in a frame.
import ./door { Depth, Door, Frame, Shims }
import ./felt
import ./rim { Spot, spot_count }

// `shims` is a setting with which it can be done.
pub data Par { strokes: Int, shims: Shims }

// It's none if no door can be sealed with this many strips of felt.
pub fn of(frame: Frame, strips: Size) -> Par? {
  var best: Par? = none
  for upper in 0..=door.most_shims {
    for lower in 0..=door.most_shims {
      shims = Shims { upper, lower }
      strokes = fewest_with(frame, shims, strips) else continue
      found = Par { strokes, shims }
      if best?.is_after(found) else true { best = found }
    }
  }

  best
}

// Of the settings that tie, the one to give has the fewest shims in all, and then the fewest upper.
fn Par.is_after(self, other: Par) -> Bool {
  (@strokes, @shims.upper + @shims.lower, @shims.upper)
    > (other.strokes, other.shims.upper + other.shims.lower, other.shims.upper)
}

// The shavings that leave a spot with no gap and no bind. It's negative where there's a gap
// already. Outside these limits, neither felt nor the plane can seal the spot.
type Need = Int where -felt.thickness <= it <= door.deepest_cut

fn fewest_with(frame: Frame, shims: Shims, strips: Size) -> Int? {
  fewest_from(try needs_of(frame, shims), 0, 0, 0, strips)
}

fn needs_of(frame: Frame, shims: Shims) -> [Need; spot_count]? {
  var uncut = Door()
  uncut.shims = shims
  var needs: [Need; spot_count] = [0; spot_count]
  for spot in 0..spot_count {
    needs[spot] = try Need.of(uncut.excess(frame, spot) - uncut.gap(frame, spot))
  }

  needs
}

// The fewest strokes that have to begin at this spot or a later one, going clockwise. The spot
// before was cut to `depth`, felt has been laid up to `bare_from`, and `strips` are left.
//
// A bare spot takes just what it needs. Under felt it can take more, so there every stroke that it
// can bear carries on, which may save beginning another further along.
fn fewest_from(
  needs: [Need; spot_count],
  spot: Int,
  depth: Depth,
  bare_from: Int,
  strips: Size,
) -> Int? {
  if spot == spot_count { return 0 }
  (need, edge) = (needs[spot], rim.edge_of(spot))
  arriving = if spot == edge.first { 0 } else { depth }
  is_felted = spot < bare_from
  cut = if is_felted { arriving.clamp(need, need + felt.thickness) } else { need }
  rest = if cut < 0 { none } else { fewest_from(needs, spot + 1, cut, bare_from, strips) }
  as_it_is = rest.map(later => max(0, cut - arriving) + later)

  // A strip is only worth starting where there's a gap, or where a stroke would have to stop.
  if is_felted or strips == 0 or need >= arriving { return as_it_is }
  lesser(as_it_is, fewest_from(needs, spot, depth, min(spot + 2, edge.last) + 1, strips - 1))
}

fn lesser(a: Int?, b: Int?) -> Int? { min(a else return b, b else return a) }
