// The houses that need a door fitted.
import unicode
import ./crooked { Crookedness, Dent, Overhang }
import ./door { Shims }
import ./fitting { Fitting }
import ./par { Par }
import ./rim { Stretch }

pub table House | address: Str     | band: Str                | chalk: Size | felt: Size | story: Str {
  alder         | "4 Alder Close"  | "The Damp Proof"         | 4           | 4          | "The frame leans a little, and the drummer doesn't know what a little means."
  mill          | "17 Mill Lane"   | "Sump Pump Sound System" | 3           | 4          | "Years of bass have sagged the lintel, and something has chewed the sill."
  harbor        | "2 Harbor View"  | "The Rising Tides"       | 3           | 3          | "The whole house is sliding toward the sea. The door will have to go with it."
  foundry       | "9 Foundry Row"  | "Joist Division"         | 2           | 3          | "Both jambs bulge, and you're low on chalk. Read the slopes, and guess well."
  chapel        | "The Old Chapel" | "Subsidence"             | 2           | 2          | "Nothing here has been square since 1840. They play slowly, but very loud."
}

// After the five houses there are 9,999 call-outs, each with a frame of its own.
pub type Job = house(House) | call_out(number: u16)

pub const last_call_out = 9999

// The call-out that the player means by this, which may have leading zeros and spaces around it.
pub fn typed_call_out(typed: Str) -> Job? {
  claim if result is some(job) { job is :call_out(number) and 1 <= number <= 9999 }

  number = try unicode.trim(typed).parse_digits(10)
  if 1 <= number <= last_call_out { :call_out(u16(number)) } else { none }
}

pub fn Job.address(self) -> Text {
  match self {
    :house(house) => house.address
    :call_out(number) => "Call-out no. {number}"
  }
}

pub fn Job.story(self) -> Text {
  match self {
    :house(house) => house.story
    :call_out(_) =>
      "Word has got around. They've moved to another basement, with another bad frame."
  }
}

// The house whose band is playing, and whose colors the scene takes.
pub fn Job.theme(self) -> House {
  match self {
    :house(house) => house
    :call_out(number) => House.all[Int(number) % House.all.size]
  }
}

pub fn Job.start(self) -> Fitting {
  claim never panics
  claim every spot in 0..44 { result.door.cuts[spot] == 0 }

  frame = @crookedness().frame()
  match self {
    :house(house) => Fitting(frame, house.chalk, house.felt)
    :call_out(_) => Fitting(frame, 2, 3)
  }
}

pub fn Job.par(self) -> Par {
  work = @start()
  par.of(work.frame, work.felt.supply) else panic("every frame is built from its answer")
}

fn Job.crookedness(self) -> Crookedness {
  match self {
    :house(house) => crookedness_of(house)
    :call_out(number) => crooked.from_seed(number)
  }
}

fn dent(first: rim.Spot, last: rim.Spot, depth: Int) -> Dent {
  Dent { stretch: Stretch { first, last }, depth }
}

fn crookedness_of(house: House) -> Crookedness {
  match house {
    :alder => Crookedness {
      best_shims: Shims { upper: 2 },
      top: Overhang { start: 5, end: 5, bow: 14 },
      latch: Overhang { start: -4, end: 28 },
      bottom: Overhang { start: 10, end: -4 },
      hinge: Overhang { start: -4, end: -4 },
      dents: [dent(34, 35, 24)],
    }
    :mill => Crookedness {
      best_shims: Shims { lower: 3 },
      top: Overhang { start: 10, end: 0, bow: 40 },
      latch: Overhang { start: 30, end: -4, bow: 8 },
      bottom: Overhang { start: 16, end: 12 },
      hinge: Overhang { start: -4, end: -4 },
      dents: [dent(24, 26, 32)],
    }
    :harbor => Crookedness {
      best_shims: Shims { upper: 4, lower: 1 },
      top: Overhang { start: 45, end: 8 },
      latch: Overhang { start: -4, end: 20, bow: 32 },
      bottom: Overhang { start: 30, end: -4 },
      hinge: Overhang { start: -4, end: -4, bow: 10 },
      dents: [dent(0, 0, 20)],
    }
    :foundry => Crookedness {
      best_shims: Shims { upper: 2, lower: 4 },
      top: Overhang { start: 30, end: -4 },
      latch: Overhang { start: 0, end: -4, bow: 48 },
      bottom: Overhang { start: 8, end: 34, bow: 6 },
      hinge: Overhang { start: -4, end: -4, bow: 30 },
    }
    :chapel => Crookedness {
      best_shims: Shims { upper: 4, lower: 2 },
      top: Overhang { start: 12, end: 30, bow: 38 },
      latch: Overhang { start: 22, end: 58, bow: -42 },
      bottom: Overhang { start: 40, end: -4, bow: 12 },
      hinge: Overhang { start: -4, end: 24, bow: 14 },
      dents: [dent(38, 39, 30)],
    }
  }
}
