// Keeps the speakers in step with the game.
import ./audio/effects { Effect }
import ./ear
import ./fitting { Fitting, Move }
import ./game
import ./hand
import ./speakers { Speakers }

live is_on = speakers.status == :on

task follow_band {
  run while @is_on
  restart on game.job.theme()

  Speakers.send(:band(game.job.theme()))
}

task follow_leaks {
  run while @is_on
  restart on ear.heard

  Speakers.send(:leaks(ear.heard))
}

// The blade rasps each time that a stroke passes another spot.
task follow_plane {
  run while @is_on
  restart on hand.stroke

  if hand.stroke is not none { Speakers.send(:effect(:rasp)) }
}

pub fn sound_out(move: Move, after: Fitting) {
  if @is_on { Speakers.send(:effect(effect_of(move, after))) }
}

fn effect_of(move: Move, after: Fitting) -> Effect {
  match move {
    :plane(stroke) => :shaving(stroke.last - stroke.first + 1)
    :hang => if after.is_shut() { :latch } else { :knock }
    :shim(_, _) | :take_down => :tap
    :chalk => :scribble
    :lay_felt(_) | :peel_felt(_) => :pat
    :sign_off => :chime
  }
}
