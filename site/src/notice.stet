// Why the last thing that the player tried did nothing.

pub table Notice | words: Str {
  no_stroke      | "Nothing came off. Drag along one edge, and stay close to it."
  second_touch   | "Nothing came off. A second touch called off the stroke."
  door_moved     | "The door moved, so nothing came off."
  too_deep       | "The plane can't go any deeper there."
  out_of_felt    | "You're out of felt. Peel a strip off to use it again."
}

pub var latest: Notice? = none

pub fn show(reason: Notice) { @latest = reason }

pub fn clear() { @latest = none }
