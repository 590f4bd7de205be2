// One door on its way into one frame. Everything that a player can do to it is a `Move`.
import ./chalk { Chalk }
import ./door { Door, Frame, Hinge, ShimCount, Shims }
import ./felt { Felt }
import ./leaks { Leaks, Listener, Width }
import ./rating { Rating }
import ./rim { Spot, Stretch, spot_count }

pub type Stage = in_frame | on_bench | signed_off

pub type Move =
  | take_down
  | hang
  | plane(Stretch)
  | shim(hinge: Hinge, count: ShimCount)
  | chalk
  | lay_felt(Spot)
  | peel_felt(Spot)
  | sign_off

pub type Fitting {
  pub readonly frame: Frame,
  pub readonly door: Door,
  pub readonly stage: Stage,
  pub readonly felt: Felt,
  pub readonly chalk: Chalk?,
  pub readonly chalk_left: Size,
  pub readonly stroke_count: Size = 0,
  // Whether there's a last move, which Undo may take back.
  pub readonly can_undo: Bool = false,
}
  // Only a door that fits gets a final score.
  claim if @stage == :signed_off { @door.fits(@frame) }
  claim if @stage == :signed_off { not @can_undo }
  claim if @chalk is some(marks) { marks.is_honest(@door, @frame) }
  // Each stroke that was counted took some wood, so the count can't overflow.
  claim @stroke_count <= @door.cuts.sum()
  // The cuts couldn't have been made in fewer strokes than were counted.
  claim @stroke_count >= door.steps_from(@door.cuts, 0)
  // No later method of a fitting can bring wood back, as it could by swapping the door.
  claim every method { has_no_more_wood(self, old self) }

// Whether it's the same frame, with a door that's been cut at least as deep at every spot.
pub spec fn has_no_more_wood(later: Fitting, earlier: Fitting) -> Bool {
  later.frame == earlier.frame
    and every spot in 0..44 { later.door.cuts[spot] >= earlier.door.cuts[spot] }
}

// Whether the spots under the stroke have lost one shaving, down to twelve, and the rest none.
pub spec fn is_planed_once(after: Door, before: Door, stroke: Stretch) -> Bool {
  every spot in 0..44 {
    is_shaved = stroke.first <= spot <= stroke.last and before.cuts[spot] < 12
    after.cuts[spot] == before.cuts[spot] + if is_shaved { 1 } else { 0 }
  }
}

// A stroke adds at most one step down, where it begins.
proof fn stroke_adds_one_step(after: Door, before: Door, stroke: Stretch, spot: Size) {
  require is_planed_once(after, before, stroke), spot <= 44
  decreases 44 - spot

  claim door.steps_from(after.cuts, spot)
    <= door.steps_from(before.cuts, spot) + if spot <= stroke.first { 1 } else { 0 }

  if spot < 44 { stroke_adds_one_step(after, before, stroke, spot + 1) }
}

pub fn Fitting.new(frame: Frame, chalk_left: Size, strips: Size) -> Fitting {
  claim result.frame == frame and result.stage == :in_frame and result.stroke_count == 0
  claim every spot in 0..44 { result.door.cuts[spot] == 0 }
  claim not result.can_undo

  Fitting { frame, door: Door(), stage: :in_frame, felt: Felt(strips), chalk: none, chalk_left }
}

pub fn Fitting.is_shut(self) -> Bool {
  spec is_inside = every spot in 0..spot_count { @door.reach(spot) <= @frame.outline[spot] }
  claim result == (@stage != :on_bench and is_inside)

  @stage != :on_bench and @door.fits(@frame)
}

pub fn Fitting.has_fresh_chalk(self) -> Bool { @chalk is some(marks) and marks.is_fresh(@door) }

pub fn Fitting.allows(self, move: Move) -> Bool {
  // A door can be signed off exactly when it hangs shut, and then nothing more can be done to it.
  claim if move is :sign_off { result == (@stage == :in_frame and @is_shut()) }
  claim if @stage == :signed_off { not result }

  // Until then it can always be carried to the bench, planed there, and tried again.
  claim if move is :take_down { result == (@stage == :in_frame) }
  claim if move is :plane(_) | :hang { result == (@stage == :on_bench) }

  // In the frame, no shim is refused, and nor is felt for a bare spot while a strip is left.
  spec is_hung = @stage == :in_frame
  claim if is_hung and move is :shim(hinge, count) { result or @door.shims.behind(hinge) == count }
  claim if is_hung and move is :peel_felt(spot) { result == @felt.covers(spot) }
  claim if is_hung and move is :lay_felt(spot) {
    result == (@felt.strips.size < @felt.supply and not @felt.covers(spot))
  }

  if @stage == :signed_off { return false }
  if @stage == :on_bench { return move is :hang | :plane(_) }
  match move {
    :hang | :plane(_) => false
    :take_down => true
    :shim(hinge, count) => count != @door.shims.behind(hinge)
    :chalk => @chalk_left > 0 and not @is_shut() and not @has_fresh_chalk()
    :lay_felt(spot) => @felt.spare() > 0 and not @felt.covers(spot)
    :peel_felt(spot) => @felt.covers(spot)
    :sign_off => @is_shut()
  }
}

// Returns false, and changes nothing, if the move isn't allowed.
pub fn Fitting.make(edit self, move: Move) -> Bool {
  claim never panics
  claim result == old @allows(move)
  claim if not result { identical(self, old self) }
  claim @frame == old @frame
  claim if move is not :shim(_, _) { @door.shims == old @door.shims }
  claim if result and move is :shim(hinge, count) {
    (@door.shims.upper, @door.shims.lower)
      == if hinge == :upper {
        (count, old @door.shims.lower)
      } else {
        (old @door.shims.upper, count)
      }
  }

  claim if move is not :lay_felt(_) | :peel_felt(_) { @felt == old @felt }
  claim if result and move is :lay_felt(spot) { @felt.covers(spot) }
  claim if result and move is :peel_felt(spot) { not @felt.covers(spot) }
  claim @felt.supply == old @felt.supply
  claim @chalk_left == old @chalk_left - if result and move is :chalk { 1 } else { 0 }
  claim if result {
    @stage == match move {
      :take_down => :on_bench
      :hang => :in_frame
      :sign_off => :signed_off
      else => old @stage
    }
  }

  // Wood never grows back. It comes off one whole shaving at a time, and only under the plane.
  claim if result and move is :plane(stroke) {
    is_planed_once(@door, old @door, stroke)
  } else {
    @door.cuts == old @door.cuts
  }

  // A stroke counts as one if it takes any wood off, and nothing else counts.
  claim @stroke_count == old @stroke_count + if @door.cuts == old @door.cuts { 0 } else { 1 }

  // Any move can be taken back, unless it used wood or chalk, or finished the door.
  claim if result {
    is_spent = @door.cuts != old @door.cuts or @chalk_left != old @chalk_left
    @can_undo == (not is_spent and @stage != :signed_off)
  }

  if not @allows(move) { return false }
  @can_undo = match move {
    // Shavings never grow back, and chalk marks can't be unseen.
    :plane(stroke) => not @door.has_wood_under(stroke)
    :chalk | :sign_off => false
    :shim(_, _) | :lay_felt(_) | :peel_felt(_) | :take_down | :hang => true
  }

  match move {
    :take_down => @stage = :on_bench
    :hang => @stage = :in_frame
    :plane(stroke) => {
      if @door.has_wood_under(stroke) { @stroke_count += 1 }
      @door.plane(stroke)
      proof stroke_adds_one_step(@door, old @door, stroke, 0)
    }
    :shim(hinge, count) => {
      // Fresh chalk marks the door again as it tilts. Older marks would now be wrong, so they go.
      was_fresh = @has_fresh_chalk()
      @door.shims.set(hinge, count)
      @chalk = if was_fresh { Chalk.rub(@door, @frame) } else { none }
    }
    :chalk => {
      @chalk = Chalk.rub(@door, @frame)
      @chalk_left -= 1
    }
    :lay_felt(spot) => @felt.lay(spot)
    :peel_felt(spot) => @felt.peel(spot)
    :sign_off => @stage = :signed_off
  }

  true
}

// A door that binds at all can't reach its stop, and so stands open by this much more.
const stop_depth = 2

fn crack_for(excess: Size) -> Int {
  if excess == 0 { 0 } else { excess + stop_depth }
}

// The one measurement behind the sound, the meters and the score.
pub fn Fitting.leaks(self) -> Leaks {
  claim never panics
  claim (result.crack == 0) == @is_shut()
  claim if @stage == :on_bench { result.crack == 100 }
  claim if @stage != :on_bench and not @is_shut() { result.crack == @door.worst_excess(@frame) + 2 }
  claim if @stage != :on_bench {
    every spot in 0..spot_count {
      result.gaps[spot] == @felt.narrow(spot, @door.gap(@frame, spot))
    }
  }

  if @stage == :on_bench { return leaks.doorless }
  var gaps: [Width; spot_count] = [0; spot_count]
  for spot in 0..spot_count { gaps[spot] = @felt.narrow(spot, @door.gap(@frame, spot)) }
  Leaks { gaps, crack: crack_for(@door.worst_excess(@frame)) }
}

pub fn Fitting.rating(self) -> Rating {
  Rating { score: @leaks().quietness(), strokes: @stroke_count }
}

// The fitting as it would be after this move, or none if the move isn't allowed.
pub fn Fitting.after(self, move: Move) -> Fitting? {
  claim (result is not none) == @allows(move)

  var next = self
  if next.make(move) { next } else { none }
}

// This is the rule in terms of the wood itself, down to tenths of a millimeter. A door that stands
// no further ajar, and has no more room at any spot, is no louder and scores no less.
pub proof fn closer_fit_is_never_louder(close: Fitting, loose: Fitting, listener: Listener) {
  require close.stage != :on_bench, loose.stage != :on_bench, close.felt.strips == loose.felt.strips
  require close.door.worst_excess(close.frame) <= loose.door.worst_excess(loose.frame)
  require every spot in 0..spot_count {
    close.door.clearance(close.frame, spot) <= max(0, loose.door.clearance(loose.frame, spot))
  }

  claim leaks.is_no_louder(close.leaks().heard(listener), loose.leaks().heard(listener))
  claim close.leaks().quietness() >= loose.leaks().quietness()

  leaks.narrower_is_never_louder(close.leaks(), loose.leaks(), listener)
}

// The score is 100 exactly when the door is hung, and every spot has room, but less than 1 mm of
// it, or less than 4 mm under felt.
pub proof fn full_marks_need_a_close_fit(work: Fitting) {
  spec is_close = every spot in 0..44 {
    room = work.frame.outline[spot] - work.door.reach(spot)
    0 <= room < if work.felt.covers(spot) { 40 } else { 10 }
  }

  claim (work.leaks().quietness() == 100) == (work.stage != :on_bench and is_close)

  leaks.full_marks_need_a_seal(work.leaks())
}

// Laying felt can only help.
pub proof fn felt_is_never_louder(before: Fitting, after: Fitting, spot: Spot, listener: Listener) {
  require before.after(:lay_felt(spot)) == some(after)
  claim leaks.is_no_louder(after.leaks().heard(listener), before.leaks().heard(listener))
  claim after.is_shut() == before.is_shut()

  leaks.narrower_is_never_louder(after.leaks(), before.leaks(), listener)
}

// Following the chalk is safe, since planing off a line never opens a gap.
pub proof fn chalk_lines_are_safe(before: Fitting, after: Fitting, stroke: Stretch, spot: Spot) {
  require before.after(:plane(stroke)) == some(after)
  require before.chalk is some(marks) and marks.lines_left(before.door, spot) > 0
  claim after.door.gap(after.frame, spot) == 0
}

// No mistake is a dead end, since these moves get any door signed off. Nothing calls this. It's a
// function and not a lemma because a lemma can't make moves.
pub fn plane_to_the_limit(take work: Fitting) -> Fitting {
  claim never panics
  claim result.stage == :signed_off and result.is_shut()

  if work.stage == :signed_off { return work }
  _ = work.make(:hang)
  _ = work.make(:shim(:upper, 0))
  _ = work.make(:shim(:lower, 0))
  _ = work.make(:take_down)
  for depth in 0..door.deepest_cut {
    invariant work.stage == :on_bench and work.door.shims == Shims {}
    invariant every spot in 0..spot_count { work.door.cuts[spot] >= depth }

    _ = work.make(:plane(Stretch { first: 0, last: 6 }))
    _ = work.make(:plane(Stretch { first: 7, last: 21 }))
    _ = work.make(:plane(Stretch { first: 22, last: 28 }))
    _ = work.make(:plane(Stretch { first: 29, last: 43 }))
  }

  _ = work.make(:hang)
  _ = work.make(:sign_off)
  work
}
