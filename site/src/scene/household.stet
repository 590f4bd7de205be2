// The things in the hallway that mind the noise.
import ../volume

type Mood = appalled | wakeful | asleep

table mood_at(quietness: Int) -> Mood {
  90..=100 => :asleep
  50..=89  => :wakeful
  else     => :appalled
}

pub view Cat(quietness: Int) {
  live mood = mood_at(quietness)

  <g id="cat" class={@mood.name} transform="translate(452 776)">
    <ellipse class="cushion" cy="2" rx="58" ry="13"/>
    <path class="tail" d="M 32 -8 q 26 4 22 -26"/>
    <path class="fur back" d="M -28 0 q -4 -40 32 -40 q 38 0 36 40 Z"/>
    <g class="head">
      <path class="fur left-ear" d="M -16 -5 l -1 -22 l 15 12 Z"/>
      <path class="fur right-ear" d="M 16 -5 l 1 -22 l -15 12 Z"/>
      <ellipse class="fur" rx="19" ry="16"/>
      for x in [-8, 8] {
        if @mood == :asleep {
          <path class="lid" d="M {x - 4} -2 q 4 4 8 0"/>
        } else {
          <ellipse
            class="eye"
            cx={x}
            cy="-2"
            rx="5"
            ry={if @mood == :appalled { 5.5 } else { 2.5 }}
          />
          <circle class="pupil" cx={x} cy="-2" r="2"/>
        }
      }
      <path class="lid" d="M -2 5 h 4 l -2 3 Z M -12 7 l -13 1 M 12 7 l 13 1"/>
    </g>
    if @mood == :asleep { <text class="snore" x="-8" y="-46">"z z Z"</text> }
  </g>
}

// It rattles on its nail, as hard as the bass that reaches the hallway.
pub view Picture(bass: Int) {
  <g transform="translate(770 96)">
    <g class="picture" style.--shake="{(2.4 * volume.amplitude(bass)).round_to(2)}deg">
      <path class="string" d="M -50 36 L 0 0 L 50 36"/>
      <rect class="mount" x="-84" y="34" width="168" height="116"/>
      <rect class="sampler" x="-70" y="48" width="140" height="88"/>
      <text y="80">"Home"</text>
      <text y="102">"Quiet"</text>
      <text y="124">"Home"</text>
    </g>
    <circle class="nail" r="3"/>
  </g>
}
