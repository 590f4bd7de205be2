// Four players who go around one song forever.
import ./instruments { Drums, Guitar, Voice }
import ./songs { Cue, Song }

pub type Band {
  song: Song,
  samples_per_step: F64,
  drums: Drums,
  bass: Voice,
  guitar: Guitar,
  lead: Voice,
  step: Size = 0,
  until_step: F64 = 0.0,
}

pub fn Band.new(take song: Song, rate: F64) -> Band {
  Band {
    samples_per_step: rate * 60.0 / song.beats_a_minute / 4.0,
    drums: Drums(rate),
    bass: Voice(0.6, 0.0, rate),
    guitar: Guitar(song.drive, rate),
    lead: Voice(1.2, 0.004, rate),
    song,
  }
}

pub fn Band.next(edit self) -> F64 {
  if @until_step <= 0.0 {
    @play(@song.cue(@step))
    @step += 1
    @until_step += @samples_per_step
  }

  @until_step -= 1.0
  0.26 * @drums.next() + 0.13 * @bass.next() + 0.17 * @guitar.next() + 0.1 * @lead.next()
}

fn Band.play(edit self, cue: Cue) {
  if cue.kick == 'x' { @drums.hit_kick() }
  if cue.hats != '-' { @drums.hit_hat(cue.hats == 'o') }
  if cue.snare == 'x' { @drums.hit_snare(1.0) } else if cue.is_fill { @drums.hit_snare(0.7) }
  @play_bass(cue.root, cue.bass)
  @play_guitar(cue.root, cue.guitar)
  @play_lead(cue.lead)
}

fn Band.play_bass(edit self, root: u8, sign: u8) {
  if sign == '-' { @bass.stop() }
  if sign.to_digit(10) is some(degree) { @bass.play(@song.note(root, above: Int(degree) - 1) - 24) }
}

fn Band.play_guitar(edit self, root: u8, sign: u8) {
  if sign == '-' { @guitar.stop() }
  if sign is not 'x' | 'm' { return }
  (low, third, fifth) = (@song.note(root), @song.note(root, above: 2), @song.note(root, above: 4))
  chord = if @song.drive > 3.0 { [low - 12, fifth - 12, low] } else { [fifth - 12, low, third] }
  @guitar.strum(chord, sign == 'm')
}

fn Band.play_lead(edit self, sign: u8) {
  if sign == '-' { @lead.stop() } else if sign != '.' { @lead.play(@song.note(sign)) }
}
