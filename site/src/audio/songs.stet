// What each band is rehearsing.
//
// Songs are written on the white keys, and then transposed. Capital letters run up from middle C,
// and small ones are an octave higher. In every part, "." holds a note and "-" is a rest.
import ../jobs { House }

pub const bars = 8
const steps_per_bar = 16

// One bar of sixteenth notes, which repeats.
pub type Pattern = Text where it.size == steps_per_bar

pub data Song {
  beats_a_minute: F64,
  transpose: Int,
  // The root of each bar's chord.
  chords: Text where it.size == bars,
  // Eight notes to the bar, with a "|" after each bar.
  tune: Text where it.size == 9 * bars,
  // A digit is a degree of the scale, counting the chord's root as 1.
  bass: Pattern,
  // An "x" rings, and an "m" is muted with the palm.
  guitar: Pattern,
  // Above 3, the guitar plays power chords, since thirds would turn to mud.
  drive: F64,
  kick: Pattern,
  snare: Pattern,
  // An "o" is an open hi-hat.
  hats: Pattern,
}

const garage = Song {
  beats_a_minute: 134.0,
  transpose: 0,
  chords: "AACDAAFG",
  tune: "A.cAd.cA|e.d.cA.-|G.cGe.dc|d.f.ed.-|A.cAd.cA|e.g.a..-|a.gfe.c.|d.B.G.B.|",
  bass: "1.1.1.1.1.1.5.8.",
  guitar: "x..m.mx..m.mx.m.",
  drive: 9.0,
  kick: "x-----x-x-x-----",
  snare: "----x-------x---",
  hats: "x-x-x-x-x-x-x-o-",
}

const dub = Song {
  beats_a_minute: 78.0,
  transpose: -2,
  chords: "ADADAFGA",
  tune: "e..dc.A-|--dfa.f-|e..dc.Ac|d...----|e.g.a.ge|f..ec.A-|B.d.g.dB|A....---|",
  bass: "1..13.5.1...--5-",
  guitar: "--x---xm--x---x-",
  drive: 2.5,
  kick: "x---x---x---x---",
  snare: "----x-------x---",
  hats: "x-xxx-x-x-xxx-o-",
}

const surf = Song {
  beats_a_minute: 158.0,
  transpose: -3,
  chords: "AAGGFFEE",
  tune: "aaaaeeee|ccdde.c.|ggggdddd|BBccd.B.|ffffcccc|AABBc.A.|efedcdcB|e.B.E..-|",
  bass: "1..-3.5.8..-5.3.",
  guitar: "x...x.x.--x.x.x.",
  drive: 3.0,
  kick: "x-------x-------",
  snare: "----x-x-----x---",
  hats: "o-x-x-x-o-x-x-x-",
}

const post_punk = Song {
  beats_a_minute: 144.0,
  transpose: 2,
  chords: "DDFCDDAC",
  tune: "d...e.f.|a..g..f.|c...A.c.|e.....--|d...e.f.|a..g..f.|e..c..A.|G...c.e.|",
  bass: "1-8-1-8-1-8-5-7-",
  guitar: "x.....x.....x.m.",
  drive: 6.0,
  kick: "x---x---x---x---",
  snare: "----x-------x--x",
  hats: "xxo-xxo-xxo-xxo-",
}

const doom = Song {
  beats_a_minute: 68.0,
  transpose: -2,
  chords: "EEFEEGFE",
  tune: "B...c.B.|G..AB..-|c..BA.F.|E.....--|e..dB.d.|d..BG.B.|c.A.F.G.|E......-|",
  bass: "1.....1.1...1.2.",
  guitar: "x.....m.x...m.m.",
  drive: 16.0,
  kick: "x-----xxx-x-----",
  snare: "----x-------x---",
  hats: "o-x-o-x-o-x-o-x-",
}

pub fn song_at(house: House) -> Song {
  match house {
    :alder => garage
    :mill => dub
    :harbor => surf
    :foundry => post_punk
    :chapel => doom
  }
}

// What everyone plays on one sixteenth note.
pub data Cue {
  root: u8,
  lead: u8,
  bass: u8,
  guitar: u8,
  kick: u8,
  snare: u8,
  hats: u8,
  is_fill: Bool,
}

// The lead sits out every third time through, and the drummer ends each time with a fill.
pub fn Song.cue(self, steps_played: Size) -> Cue {
  (bar, step) = (steps_played / steps_per_bar % bars, steps_played % steps_per_bar)
  is_resting = steps_played / (steps_per_bar * bars) % 3 == 2
  Cue {
    root: @chords[bar],
    lead: if is_resting { '-' } else if step % 2 == 1 { '.' } else { @tune[9 * bar + step / 2] },
    bass: @bass[step],
    guitar: @guitar[step],
    kick: @kick[step],
    snare: @snare[step],
    hats: @hats[step],
    is_fill: bar == bars - 1 and step >= 10,
  }
}

const semitones = [0, 2, 4, 5, 7, 9, 11]

// The MIDI note that is `above` white keys above this letter.
pub fn Song.note(self, letter: u8, above: Int = 0) -> Int {
  key = ("CDEFGABcdefgab".find(letter) else panic("a song has a letter that isn't a note")) + above
  60 + 12 * (key / 7) + semitones[key % 7] + @transpose
}

test "letters are notes, in the song's own key" {
  expect "CAcb".bytes.map(letter => garage.note(letter)) == [60, 69, 72, 83]
  expect dub.note('A', above: 2) == 70
}
