// The picture, from the back wall forward.
import ../game
import ../layout
import ../outline { Outline }
import ./hall { Casing, Hall }
import ./leaf { Leaf }

pub view Scene() {
  live frame = Outline.of_frame(game.work.frame)
  live origin = layout.door_origin(game.work)

  <div class="stage">
    <svg
      id="scene"
      class.at-bench={game.is_on_bench}
      viewBox="0 0 {layout.width} {layout.height}"
      role="img"
      aria-label="The basement door"
    >
      <Hall/>
      <g transform="translate({layout.doorway.svg()})"><Casing frame={@frame}/></g>
      <g
        class="door"
        class.is-shut={game.work.is_shut()}
        style.translate="{@origin.x}px {@origin.y}px"
      >
        <Leaf leaf={layout.door_as_seen(game.work)}/>
      </g>
    </svg>
  </div>
}
