// One door on its way into one frame. Everything that a player can do to it is a `Move`.
import ./chalk { Chalk }
import ./door { Door, Frame, Hinge, ShimCount }
import ./felt { Felt }
import ./leaks { Leaks, Listener, Width }
import ./rim { Spot, Stretch, spot_count }

pub type Stage = in_frame | on_bench | signed_off

pub type Move =
  | take_down
  | hang
  | plane(Stretch)
  | shim(hinge: Hinge, count: ShimCount)
  | chalk
  | lay_felt(Spot)
  | peel_felt(Spot)
  | sign_off

pub type Fitting {
  pub readonly frame: Frame,
  pub readonly door: Door,
  pub readonly stage: Stage,
  pub readonly felt: Felt,
  pub readonly chalk: Chalk?,
  pub readonly chalk_left: Size,
}
  // Only a door that fits gets a final score.
  claim if @stage == :signed_off { @door.fits(@frame) }
  claim if @chalk is some(marks) { marks.is_honest(@door, @frame) }

pub fn Fitting.new(frame: Frame, chalk_left: Size, strips: Size) -> Fitting {
  Fitting { frame, door: Door(), stage: :in_frame, felt: Felt(strips), chalk: none, chalk_left }
}

pub fn Fitting.is_shut(self) -> Bool {
  spec is_inside = every spot in 0..spot_count { @door.reach(spot) <= @frame.outline[spot] }
  claim result == (@stage != :on_bench and is_inside)

  @stage != :on_bench and @door.fits(@frame)
}

pub fn Fitting.has_fresh_chalk(self) -> Bool { @chalk is some(marks) and marks.is_fresh(@door) }

pub fn Fitting.allows(self, move: Move) -> Bool {
  if @stage == :signed_off { return false }
  if @stage == :on_bench { return move is :hang | :plane(_) }
  match move {
    :hang | :plane(_) => false
    :take_down => true
    :shim(hinge, count) => count != @door.shims.behind(hinge)
    :chalk => @chalk_left > 0 and not @is_shut() and not @has_fresh_chalk()
    :lay_felt(spot) => @felt.spare() > 0 and not @felt.covers(spot)
    :peel_felt(spot) => @felt.covers(spot)
    :sign_off => @is_shut()
  }
}

// Returns false, and changes nothing, if the move isn't allowed.
pub fn Fitting.make(edit self, move: Move) -> Bool {
  claim result == old @allows(move)
  claim if not result { identical(self, old self) }
  claim @frame == old @frame
  claim if move is not :shim(_, _) { @door.shims == old @door.shims }

  // Wood never grows back. It comes off one whole shaving at a time, and only under the plane.
  claim every spot in 0..spot_count {
    before = old @door.cuts[spot]
    is_shaved =
      result and move is :plane(stroke) and stroke.covers(spot) and before < door.deepest_cut
    @door.cuts[spot] == if is_shaved { before + 1 } else { before }
  }

  if not @allows(move) { return false }
  match move {
    :take_down => @stage = :on_bench
    :hang => @stage = :in_frame
    :plane(stroke) => @door.plane(stroke)
    :shim(hinge, count) => {
      // Fresh chalk marks the door again as it tilts. Older marks would now be wrong, so they go.
      was_fresh = @has_fresh_chalk()
      @door.shims.set(hinge, count)
      @chalk = if was_fresh { Chalk.rub(@door, @frame) } else { none }
    }
    :chalk => {
      @chalk = Chalk.rub(@door, @frame)
      @chalk_left -= 1
    }
    :lay_felt(spot) => @felt.lay(spot)
    :peel_felt(spot) => @felt.peel(spot)
    :sign_off => @stage = :signed_off
  }

  true
}

// A door that binds at all can't reach its stop, and so stands open by this much more.
const stop_depth = 2

fn crack_for(excess: Size) -> Int {
  if excess == 0 { 0 } else { excess + stop_depth }
}

// The one measurement behind the sound, the meters and the score.
pub fn Fitting.leaks(self) -> Leaks {
  claim (result.crack == 0) == @is_shut()
  claim if @stage != :on_bench { result.crack == crack_for(@door.worst_excess(@frame)) }
  claim if @stage != :on_bench {
    every spot in 0..spot_count {
      result.gaps[spot] == @felt.narrow(spot, @door.gap(@frame, spot))
    }
  }

  if @stage == :on_bench { return leaks.doorless }
  var gaps: [Width; spot_count] = [0; spot_count]
  for spot in 0..spot_count { gaps[spot] = @felt.narrow(spot, @door.gap(@frame, spot)) }
  Leaks { gaps, crack: crack_for(@door.worst_excess(@frame)) }
}

// The fitting as it would be after this move, or none if the move isn't allowed.
pub fn Fitting.after(self, move: Move) -> Fitting? {
  var next = self
  if next.make(move) { next } else { none }
}

// This is the rule in terms of the wood itself, down to tenths of a millimeter. A door that stands
// no further ajar, and has no more room at any spot, is no louder and scores no less.
pub proof fn closer_fit_is_never_louder(close: Fitting, loose: Fitting, listener: Listener) {
  require close.stage != :on_bench, loose.stage != :on_bench, close.felt.strips == loose.felt.strips
  require close.door.worst_excess(close.frame) <= loose.door.worst_excess(loose.frame)
  require every spot in 0..spot_count {
    close.door.clearance(close.frame, spot) <= max(0, loose.door.clearance(loose.frame, spot))
  }

  claim leaks.is_no_louder(close.leaks().heard(listener), loose.leaks().heard(listener))
  claim close.leaks().quietness() >= loose.leaks().quietness()

  leaks.narrower_is_never_louder(close.leaks(), loose.leaks(), listener)
}

// Laying felt can only help.
pub proof fn felt_is_never_louder(before: Fitting, after: Fitting, spot: Spot, listener: Listener) {
  require before.after(:lay_felt(spot)) == some(after)
  claim leaks.is_no_louder(after.leaks().heard(listener), before.leaks().heard(listener))
  claim after.is_shut() == before.is_shut()

  leaks.narrower_is_never_louder(after.leaks(), before.leaks(), listener)
}

// Following the chalk is safe, since planing off a line never opens a gap.
pub proof fn chalk_lines_are_safe(before: Fitting, after: Fitting, stroke: Stretch, spot: Spot) {
  require before.after(:plane(stroke)) == some(after)
  require before.chalk is some(marks) and marks.lines_left(before.door, spot) > 0
  claim after.door.gap(after.frame, spot) == 0
}
