// How well a door was fitted.

pub data Rating { score: Int, strokes: Int }

pub const most_stars = 3

pub type StarCount = Int where 0 <= it <= most_stars

pub fn Rating.stars(self, par: Int) -> StarCount {
  claim (result >= 1) == (@score >= 90)
  claim (result >= 2) == (@score >= 100)
  claim (result == 3) == (@score >= 100 and @strokes <= par)

  if @score < 90 { return 0 }
  if @score < 100 { return 1 }
  if @strokes <= par { 3 } else { 2 }
}
