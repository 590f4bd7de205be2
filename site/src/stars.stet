// A row of stars, of which the earned ones are filled in.
import icons { Icon }
import ./rating { StarCount, most_stars }

pub view Stars(earned: StarCount) {
  <span class="stars" role="img" aria-label="{earned} of {most_stars} stars">
    for star in 0..most_stars {
      <span class.is-earned={star < earned}><Icon name={icons.star}/></span>
    }
  </span>
}
