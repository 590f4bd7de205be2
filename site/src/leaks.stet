// How much of the band gets past the door. The speakers, the meters and the score all come from
// `Leaks.heard`, so they can't disagree.
import ./rim { Spot, spot_count }

// An amount of sound power, in three ranges of pitch.
pub data Sound { bass: Int = 0, middle: Int = 0, treble: Int = 0 }

pub table Range | label: Str {
  bass          | "Bass"
  middle        | "Middle"
  treble        | "Treble"
}

pub fn Sound.of(self, range: Range) -> Int {
  claim result == [@bass, @middle, @treble][Int(range)]

  match range {
    :bass => @bass
    :middle => @middle
    :treble => @treble
  }
}

pub fn Sound.total(self) -> Int {
  claim result == @of(:bass) + @of(:middle) + @of(:treble)

  @bass + @middle + @treble
}

pub spec fn is_no_louder(a: Sound, b: Sound) -> Bool {
  a.bass <= b.bass and a.middle <= b.middle and a.treble <= b.treble
}

// An opening this wide lets everything through, as if there were no door.
pub const wide_open = 100

// In whole millimeters.
pub type Width = Int where 0 <= it <= wide_open

// A hairline lets out little but the treble. The middle joins at 2 mm, and the bass at 3.
pub fn through(width: Width) -> Sound {
  claim result.bass >= 0 and result.middle >= 0 and result.treble >= 0
  claim (result.treble > 0) == (width > 0) and (result.bass > 0) == (width >= 3)

  Sound { bass: 6 * max(0, width - 2), middle: width + 4 * max(0, width - 1), treble: 4 * width }
}

// A wider gap is louder, and it's fuller, since no more of its sound is treble.
pub proof fn wider_is_louder_and_fuller(narrow: Width, wide: Width) {
  require narrow < wide

  (thin, full) = (through(narrow), through(wide))
  claim is_no_louder(thin, full) and thin.total() < full.total()
  claim full.treble * thin.total() <= thin.treble * full.total()
}

// Where the player is listening from.
pub type Listener = hallway | ear(Spot)

// How strongly a leak at this spot is heard. An ear against the wood hears little that isn't near.
fn Listener.weight(self, spot: Spot) -> Int {
  claim 1 <= result <= 160

  :ear(place) = self else return 4
  match rim.distance(place, spot) {
    0 => 160
    1 => 30
    2 => 6
    else => 1
  }
}

fn Listener.crack_weight(self) -> Int {
  if self is :hallway { 40 } else { 10 }
}

// `gaps` is what's open at each spot of the rim, and `crack` is how far the whole door stands ajar.
pub data Leaks { gaps: [Width; spot_count], crack: Width }

pub const doorless = Leaks { gaps: [0; spot_count], crack: wide_open }

pub fn Leaks.is_sealed(self) -> Bool {
  claim result == (@crack == 0 and every spot in 0..44 { @gaps[spot] == 0 })

  @crack == 0 and @gaps.all(gap => gap == 0)
}

pub fn Leaks.heard(self, listener: Listener) -> Sound {
  claim never panics
  claim every range: Range { result.of(range) == @power(listener, range) }

  // Wherever you listen, there's bass exactly when some opening is 3 mm or wider.
  claim (result.bass > 0) == (@crack >= 3 or any spot in 0..44 { @gaps[spot] >= 3 })

  Sound {
    bass: @power(listener, :bass),
    middle: @power(listener, :middle),
    treble: @power(listener, :treble),
  }
}

fn Leaks.power(self, listener: Listener, range: Range) -> Int {
  claim result >= 0

  from_gaps = rim.spots.sum(spot => @power_from(spot, listener, range))
  from_gaps + through(@crack).of(range) * listener.crack_weight()
}

fn Leaks.power_from(self, spot: Spot, listener: Listener, range: Range) -> Int {
  through(@gaps[spot]).of(range) * listener.weight(spot)
}

// The score is halved by this much sound in the hallway.
const half_marks_power = 1200

// The score, from 0 to 100.
pub fn Leaks.quietness(self) -> Int {
  claim never panics
  claim 0 <= result <= 100

  // The score is set by all that's heard in the hallway, and by nothing else. It rounds down.
  spec sound = @heard(:hallway)
  spec power = sound.bass + sound.middle + sound.treble
  claim result * (1200 + power) <= 120_000 < (result + 1) * (1200 + power)

  100 * half_marks_power / (half_marks_power + @heard(:hallway).total())
}

pub spec fn is_no_wider(a: Leaks, b: Leaks) -> Bool {
  a.crack <= b.crack and every spot in 0..spot_count { a.gaps[spot] <= b.gaps[spot] }
}

// Wherever you listen from, narrowing gaps makes no range louder, and it never costs a point.
pub proof fn narrower_is_never_louder(narrow: Leaks, wide: Leaks, listener: Listener) {
  require is_no_wider(narrow, wide)
  claim is_no_louder(narrow.heard(listener), wide.heard(listener))
  claim narrow.quietness() >= wide.quietness()

  prove every from: Listener, range: Range {
    narrow.power(from, range) <= wide.power(from, range)
  } by {
    narrower_has_less_power(narrow, wide, from, range)
  }
}

proof fn narrower_has_less_power(narrow: Leaks, wide: Leaks, listener: Listener, range: Range) {
  require is_no_wider(narrow, wide)
  claim narrow.power(listener, range) <= wide.power(listener, range)

  sum_le(
    rim.spots,
    spot => narrow.power_from(spot, listener, range),
    spot => wide.power_from(spot, listener, range),
  )
}

// No gap is left out of the sound. Widening any one of them is louder, wherever you listen from.
pub proof fn every_gap_is_heard(narrow: Leaks, wide: Leaks, spot: Spot, listener: Listener) {
  require is_no_wider(narrow, wide), narrow.gaps[spot] < wide.gaps[spot]
  claim narrow.heard(listener).total() < wide.heard(listener).total()

  narrower_is_never_louder(narrow, wide, listener)
  sum_without(rim.spots, spot, place => narrow.power_from(place, listener, :treble))
  sum_without(rim.spots, spot, place => wide.power_from(place, listener, :treble))
  sum_le(
    rim.spots.without(spot),
    place => narrow.power_from(place, listener, :treble),
    place => wide.power_from(place, listener, :treble),
  )
}

// The ear can find a leak, since one that's alone is loudest right where it is.
pub proof fn a_leak_is_loudest_at_its_spot(leaks: Leaks, spot: Spot, elsewhere: Spot) {
  require every place in 0..spot_count { (leaks.gaps[place] > 0) == (place == spot) }
  require elsewhere != spot
  claim leaks.heard(:ear(elsewhere)).total() < leaks.heard(:ear(spot)).total()

  prove every ear: Spot, range: Range {
    rim.spots.sum(place => leaks.power_from(place, :ear(ear), range))
      == leaks.power_from(spot, :ear(ear), range)
  } by {
    sum_bounds(rim.spots.without(spot), place => leaks.power_from(place, :ear(ear), range), 0, 0)
  }
}

// Of any two doors, the one that sounds quieter in the hallway never has the lower score.
pub proof fn score_follows_sound(a: Leaks, b: Leaks) {
  require a.heard(:hallway).total() <= b.heard(:hallway).total()
  claim a.quietness() >= b.quietness()
}

pub proof fn full_marks_need_a_seal(leaks: Leaks) {
  claim (leaks.quietness() == 100) == leaks.is_sealed()
}
