// What shows through the frame while the door is off: the stairs, and the band at the foot of them.

pub view Basement(band: Str) {
  <defs>
    <pattern id="bricks" width="40" height="28" patternUnits="userSpaceOnUse">
      <path class="mortar" d="M 0 0 H 40 M 0 14 H 40 M 10 0 V 14 M 30 14 V 28"/>
    </pattern>
    <radialGradient id="haze">
      <stop class="haze" offset="0" stop-opacity="0.9"/>
      <stop class="haze" offset="1" stop-opacity="0"/>
    </radialGradient>
  </defs>
  <g id="basement" clip-path="url(#opening)">
    <rect class="cellar" x="-30" y="-30" width="360" height="660"/>
    <rect fill="url(#bricks)" x="-30" y="-30" width="360" height="400"/>
    <ellipse class="pulse" fill="url(#haze)" cx="146" cy="330" rx="230" ry="250"/>
    <rect class="slab" x="-30" y="370" width="360" height="260"/>
    <path class="beam" d="M 10 40 L 90 470 H 220 Z"/>
    <path class="beam offbeat" d="M 284 40 L 60 470 H 190 Z"/>
    <FairyLights/>
    <g transform="translate(146 150) rotate(-3)">
      <path class="banner" d="M -104 -28 q 104 10 208 0 v 50 q -104 12 -208 0 Z"/>
      <text y="8" font-size={min(23, 350 / max(band.size, 1))}>{band}</text>
    </g>
    <g transform="translate(146 372)"><Drummer/></g>
    <g transform="translate(62 440)"><Guitarist/></g>
    <g transform="translate(232 440) scale(-1 1.06)"><Guitarist is_on_bass={true}/></g>
    <g transform="translate(146 496)"><Organist/></g>
    <Stairs/>
  </g>
}

view FairyLights() {
  <path class="wire" d="M -4 40 Q 146 120 296 40"/>
  for bulb in 1..10 {
    <circle
      class="fairy"
      class.offbeat={bulb % 2 == 0}
      cx={30 * bulb - 4}
      cy={45.0 + 1.6 * F64(bulb * (10 - bulb))}
      r="4.5"
    />
  }
}

view Stairs() {
  for step in 0..5 {
    <rect
      class="tread"
      x={62 - 20 * step}
      y={496 + 16 * step + 2 * step * step}
      width={168 + 40 * step}
      height={18 + 4 * step}
    />
  }
  <path class="handrail" d="M -20 470 L 58 452 V 500 M 312 470 L 234 452 V 500"/>
}

// Each player stands with their feet at the origin.
view Drummer() {
  <g class="nod">
    <path class="body" d="M -18 -40 v -34 q 18 -14 36 0 v 34 Z"/>
    <circle class="face" cy="-95" r="13"/>
    <path
      class="hair"
      d="M -14 -95 l -4 -14 l 8 3 l 2 -11 l 7 7 l 7 -9 l 3 11 l 9 -3 l -4 16 q -14 -10 -28 0"
    />
  </g>
  for side in [-1, 1] {
    <g transform="scale({side} 1)">
      <g transform="translate(16 -72)">
        <path class="limb strike" class.offbeat={side == 1} d="M 0 0 l 14 10 l 22 -24"/>
      </g>
      <path class="hardware" d="M 52 0 V -74"/>
      <ellipse class="cymbal" cx="52" cy="-74" rx="19" ry="3.5"/>
      <rect class="instrument" x="12" y="-56" width="26" height="16" rx="3"/>
    </g>
  }
  <circle class="drumhead" cy="-22" r="25"/>
}

view Guitarist(is_on_bass: Bool = false) {
  <path class="limb leg" d="M -16 0 L -5 -52 M 16 0 L 5 -52"/>
  <g class="nod" class.offbeat={is_on_bass}>
    <path class="body" d="M -14 -48 l -3 -44 q 17 -12 34 0 l -3 44 Z"/>
    <circle class="face" cy="-113" r="13"/>
    if is_on_bass {
      <path class="hair" d="M -13 -110 a 19 19 0 1 1 26 0 q -13 -14 -26 0"/>
    } else {
      <path class="hair" d="M -15 -88 q -8 -42 15 -40 q 16 0 14 15 q -14 -8 -20 0 Z"/>
    }
    <g transform="translate(-4 -58) rotate(-28)">
      <path class="neck" d="M 0 0 H {if is_on_bass { 60 } else { 48 }}"/>
      <path
        class="instrument"
        d="M -20 0 q 0 -17 16 -12 q 16 2 20 -1 q -5 13 0 26 q -4 -3 -20 -1 q -16 5 -16 -12"
      />
    </g>
    <g transform="translate(-16 -88)"><path class="limb strike" d="M 0 0 l -7 20 l 17 9"/></g>
    <path class="limb" d="M 15 -88 l 8 20 l 8 -8"/>
  </g>
}

view Organist() {
  <g class="nod offbeat">
    <path class="body" d="M -17 0 v -66 q 17 -12 34 0 v 66 Z"/>
    <circle class="face" cy="-87" r="13"/>
    <path class="hair" d="M -14 -90 q 2 -14 14 -14 t 14 14 h 8 v 3 h -36 Z"/>
    <path class="limb" d="M -16 -63 l -10 16 l 6 10 M 16 -63 l 10 16 l -6 10"/>
  </g>
  <path class="hardware" d="M -30 0 L 30 -26 M 30 0 L -30 -26"/>
  <rect class="instrument" x="-42" y="-40" width="84" height="15" rx="2"/>
  <path class="ivories" d="M -38 -36 H 38"/>
}
