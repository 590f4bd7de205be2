// How well a door was fitted.
import json { Json }

// An earlier version's best has no count of strokes.
pub data Rating { score: Int, strokes: Int? }

Rating is Json

pub fn Rating.beats(self, other: Rating) -> Bool {
  if @score != other.score { return @score > other.score }
  strokes = @strokes else return false
  strokes < (other.strokes else return true)
}

pub const most_stars = 3

pub type StarCount = Int where 0 <= it <= most_stars

pub fn Rating.stars(self, par: Int) -> StarCount {
  claim (result >= 1) == (@score >= 90)
  claim (result >= 2) == (@score >= 100)
  claim (result == 3) == (@score >= 100 and @strokes is some(strokes) and strokes <= par)

  if @score < 90 { return 0 }
  if @score < 100 { return 1 }
  if @strokes is some(strokes) and strokes <= par { 3 } else { 2 }
}
