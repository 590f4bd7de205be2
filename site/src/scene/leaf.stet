// The door itself, which a joiner would call the leaf.
import ../door { Door, Hinge }
import ../outline { Outline }
import ../rim { Stretch }

// Moves whatever is fixed to the door, as the shims move its edges.
fn tilt(leaf: Door) -> Text {
  per_spot = F64(leaf.shims.drop(1)) * outline.magnification
  slope = per_spot / outline.spot_length
  sideways = F64(leaf.shims.push(0)) * outline.magnification + per_spot / 2.0
  "matrix(1 {slope} {-slope} 1 {sideways} {-per_spot / 2.0})"
}

pub view Leaf(leaf: Door, is_shut: Bool) {
  live edges = Outline.of_door(leaf)

  <defs>
    <clipPath id="leaf"><path d={@edges.shape()}/></clipPath>
    <pattern id="grain" width="70" height="600" patternUnits="userSpaceOnUse">
      <path
        class="grain"
        d="M 8 0 q 7 150 0 300 t 0 300 M 21 0 q -5 150 2 300 t -2 300 M 40 0 q 9 110 1 260 t -1 340 M 47 0 q 10 120 2 280 t -2 320 M 62 0 q -6 200 0 330 t 0 270"
      />
    </pattern>
  </defs>

  // Planing one edge slides the spots of the next along it, so even a door that fits can have an
  // outline that crosses the frame's. A door that binds is meant to show its wood there.
  <g clip-path={if is_shut { "url(#opening)" } else { "none" }}>
    <path class="wood" d={@edges.shape()}/>
    <g clip-path="url(#leaf)">
      <g transform={tilt(leaf)}>
        <rect fill="url(#grain)" width={outline.width} height={outline.height}/>
        for x in [58, 148] {
          <Panel x={x} y={70} height={200}/>
          <Panel x={x} y={350} height={180}/>
        }
        <circle class="brass" cx="226" cy="310" r="15"/>
        <circle class="knob" cx="226" cy="310" r="10"/>
      </g>
      for spot in rim.spots if leaf.cuts[spot] > 0 {
        <path class="fresh-wood" d={@edges.line(Stretch { first: spot, last: spot })}/>
      }
    </g>
  </g>
  for hinge in Hinge.all {
    at = @edges.point(rim.Edge.hinge.last - hinge.row)
    <g transform="translate({at.svg()})">
      for shim in 0..leaf.shims.behind(hinge) {
        <rect class="shim" x={-9 - 5 * shim} y={-27 + 2 * shim} width="5" height={54 - 4 * shim}/>
      }
      <rect class="brass" x="-4" y="-22" width="8" height="44" rx="3"/>
      <path class="knuckle" d="M -4 -8 h 8 M -4 8 h 8"/>
    </g>
  }
}

view Panel(x: Int, y: Int, height: Int) {
  <rect class="panel" x={x} y={y} width="74" height={height}/>
  <path class="lit-bevel" d="M {x} {y + height} h 74 v {-height}"/>
  <rect class="field" x={x + 13} y={y + 13} width="48" height={height - 26}/>
}
