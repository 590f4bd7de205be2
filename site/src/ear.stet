// What the player hears, and where on the rim they have listened for leaks.
import ./game
import ./hand
import ./leaks { Listener }
import ./rim { Spot }

pub live listener: Listener = if hand.spot is some(spot) and not game.is_on_bench {
  :ear(spot)
} else {
  :hallway
}

// This is what the speakers play, and what the meters show.
pub live heard = game.leaks.heard(@listener)

// The spots that the ear has passed since the door was hung.
pub var explored = Set<Spot>()

// The spots at which a leak lights up.
pub live listened_to = rim.spots.filter(spot => game.is_over or @explored.has(spot))

pub fn explore() {
  if @listener is :ear(spot) {
    for step in -1..=1 { @explored.add(rim.around(spot, step)) }
  }
}

pub fn set_explored(take spots: Set<Spot>) { @explored = spots }
