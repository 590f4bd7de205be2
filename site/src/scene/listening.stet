// The ear, the leaks that it has found, and the felt that stops them.
import ../leaks { Leaks, Sound }
import ../outline { Outline }
import ../rim { Spot, Stretch }
import ../volume

// The band's lights spill around a door that stands ajar.
pub view Crack(edges: Outline, crack: Int) {
  <path class="crack" d={edges.shape()} stroke-width={3 * crack}/>
}

pub view FoundLeaks(leaks: Leaks, found: [Spot], edges: Outline, frame: Outline) {
  <defs>
    <radialGradient id="spill">
      <stop class="spill" offset="0" stop-opacity="0.75"/>
      <stop class="spill" offset="1" stop-opacity="0"/>
    </radialGradient>
  </defs>

  // The haze goes down first, so that no slit is dimmed by its neighbor's.
  for spot in found if leaks.gaps[spot] > 0 {
    at = edges.point(spot).toward(frame.point(spot), 0.5)
    <circle
      class="haze"
      fill="url(#spill)"
      cx={at.x}
      cy={at.y}
      r={20 + 6 * min(leaks.gaps[spot], 8)}
    />
  }
  for spot in found if leaks.gaps[spot] > 0 {
    <Leak spot={spot} width={leaks.gaps[spot]} edges={edges} frame={frame}/>
  }
}

view Leak(spot: Spot, width: Int, edges: Outline, frame: Outline) {
  live here = Stretch { first: spot, last: spot }
  live slit = outline.path_through(edges.trace(@here) + frame.trace(@here).reversed())
  live middle = edges.point(spot).toward(frame.point(spot), 0.5)
  live drift = outline.outward(rim.edge_of(spot))

  <g class="leak" id="leak-{spot}">
    <path class="slit" d="{@slit} Z" clip-path="url(#opening)"/>
    <g transform="translate({@middle.svg()}) scale({0.6 + 0.15 * F64(min(width, 6))})">
      <path
        class="note"
        d="M 0 0 a 5 4 -20 1 1 -1.5 -3 V -20 q 10 3 9 13 q -2 -6 -7.5 -7 Z"
        style.--to="{70.0 * @drift.x}px {50.0 * @drift.y - 24.0}px"
        style.animation-delay="{-(spot * 770 % 2200)}ms"
      />
    </g>
  </g>
}

pub view Strip(frame: Outline, strip: Stretch, is_planned: Bool = false) {
  <g class={if is_planned { "planned-felt" } else { "felt" }}>
    <path class="pile" d={frame.line(strip, inset: 3.0)}/>
    <path class="stitches" d={frame.line(strip, inset: 3.0)}/>
  </g>
}

// The ear sits just inside the rim, so as not to hide the gap, in a ring that swells with the
// sound.
pub view Ear(edges: Outline, spot: Spot, heard: Sound) {
  live at = edges.point(spot).plus(outline.outward(rim.edge_of(spot)), times: -34.0)

  <g id="ear" style.translate="{@at.x.round()}px {@at.y.round()}px">
    <circle class="ring" r={22 + volume.percent(heard.total()) / 3}/>
    <path class="skin" d="M -13 -6 a 15 16 0 1 1 27 8 q -6 7 -7 13 a 9.5 9.5 0 0 1 -18 -3 Z"/>
    <path class="fold" d="M -6 -7 a 7.5 8 0 1 1 14 4 M -6 -2 q 7 0 6 6 q -1 4 -5 5"/>
  </g>
}
