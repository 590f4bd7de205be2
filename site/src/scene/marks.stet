// The chalk on the door.
import ../chalk { Chalk }
import ../door { Door }
import ../outline { Outline }
import ../rim { Spot, Stretch }

pub view Marks(chalk: Chalk, leaf: Door, edges: Outline) {
  for spot in rim.spots {
    lines = chalk.lines_left(leaf, spot)
    <g id="mark-{spot}" class="mark {chalk.marks[spot].name}">
      for line in 0..lines {
        <path d={edges.line(Stretch { first: spot, last: spot }, inset: 6.0 + 5.5 * F64(line))}/>
      }
      if lines == 0 and note(chalk, leaf, spot) is some(words) {
        at = edges.point(spot).plus(outline.outward(rim.edge_of(spot)), times: -15.0)
        <text x={at.x} y={at.y}>{words}</text>
      }
    </g>
  }
}

// Once its lines have gone, a spot shows the guesses made there, or that it may need more.
fn note(chalk: Chalk, leaf: Door, spot: Spot) -> Text? {
  guesses = chalk.guesses(leaf, spot)
  if guesses > 0 { return "+{guesses}" }
  if chalk.marks[spot] is :bind | :jam { "?" } else { none }
}
