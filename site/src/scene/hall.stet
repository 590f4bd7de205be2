// The hallway: its wall, its floor, the stand that the door is planed on, and the door's casing.
import ../layout
import ../outline { Outline, Point }
import ../rim { Edge }

// The wall and the floor run well past the scene's edges, to fill a window of any shape.
pub view Hall() {
  <defs>
    <pattern id="wallpaper" width="64" height="96" patternUnits="userSpaceOnUse">
      <rect class="stripe" width="3" height="96"/>
      <path class="sprig" d="M 33 12 q 9 12 0 24 q -9 -12 0 -24 M 33 68 l 4 5 l -4 5 l -4 -5 Z"/>
    </pattern>
    <pattern id="paneling" width="50" height="800" patternUnits="userSpaceOnUse">
      <rect class="groove" width="2" height="800"/>
    </pattern>
    <pattern id="boards" width="420" height="60" y="712" patternUnits="userSpaceOnUse">
      <path class="joint" d="M 0 30 H 420 M 0 60 H 420 M 90 0 V 30 M 310 30 V 60"/>
    </pattern>
    <radialGradient id="lamplight" cx="560" cy="200" r="900" gradientUnits="userSpaceOnUse">
      <stop offset="0" stop-color="#ffd9a0" stop-opacity="0.24"/>
      <stop offset="0.45" stop-color="#402010" stop-opacity="0.08"/>
      <stop offset="1" stop-color="#08040c" stop-opacity="0.7"/>
    </radialGradient>
  </defs>
  <g class="wall">
    <rect class="paper" x="-1500" y="-1000" width="4000" height="1800"/>
    <rect fill="url(#wallpaper)" x="-1500" y="-1000" width="4000" height="1800"/>
    <rect class="wainscot" x="-1500" y="480" width="4000" height="240"/>
    <rect fill="url(#paneling)" x="-1500" y="480" width="4000" height="240"/>
    <rect class="rail" x="-1500" y="470" width="4000" height="14"/>
    <rect class="rail" x="-1500" y="676" width="4000" height="36"/>
  </g>
  <rect class="floor" x="-1500" y={layout.floor} width="4000" height="1000"/>
  <rect fill="url(#boards)" x="-1500" y={layout.floor} width="4000" height="1000"/>
  <rect fill="url(#lamplight)" x="-1500" y="-1000" width="4000" height="2800"/>
  <Lamp/>
  <Stand/>
}

view Lamp() {
  <g transform="translate(556 0)">
    <path class="cord" d="M 0 -1000 V 70"/>
    <circle class="bulb" cy="104" r="11"/>
    <path class="shade" d="M -7 66 h 14 l 3 10 q 22 6 26 26 h -72 q 4 -20 26 -26 Z"/>
  </g>
}

view Stand() {
  <g transform="translate({layout.bench.svg()})">
    <path
      class="dust-sheet"
      d="M -50 634 H 326 q 24 30 40 66 q -110 12 -220 4 t -236 2 q 16 -40 40 -72"
    />
    for x in [56, 204] {
      <g class="timber" transform="translate({x} 0)">
        <rect y="250" width="20" height="400" rx="2"/>
        <path d="M -26 664 v -8 l 16 -12 h 40 l 16 12 v 8 Z"/>
      </g>
    }
    for y in [290, 520] {
      <g class="timber"><rect x="34" y={y} width="212" height="22" rx="2"/></g>
      <circle class="screw" cx="66" cy={y + 11} r="3"/>
      <circle class="screw" cx="214" cy={y + 11} r="3"/>
    }
  </g>
}

// The molding follows the frame's corners, and sags with its lintel.
fn molding(frame: Outline, breadth: F64) -> Text {
  foot = layout.floor - layout.doorway.y
  left = frame.corner(:top).plus(Point { x: -breadth - 6.0, y: -breadth })
  right = frame.corner(:latch).plus(Point { x: breadth, y: -breadth })
  sag = frame.point((Edge.top.first + Edge.top.last) / 2).plus(Point { y: -breadth + 4.0 })
  "M {frame.corner(:hinge).x - breadth - 6.0} {foot} L {left.svg()} Q {sag.svg()} {right.svg()}"
    + " L {frame.corner(:bottom).x + breadth} {foot} Z"
}

// Whatever has to stay inside the frame is clipped to `#opening`.
pub view Casing(frame: Outline) {
  <defs><clipPath id="opening"><path d={frame.shape()}/></clipPath></defs>
  <path class="casing" d={molding(frame, 44.0)}/>
  <path class="beading" d={molding(frame, 33.0)}/>
  <path class="jamb" d={frame.shape()}/>
}
