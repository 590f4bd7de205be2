// The picture, from the back wall forward.
import ../game
import ../hand
import ../layout
import ../outline { Outline }
import ./hall { Casing, Hall }
import ./leaf { Leaf }
import ./marks { Marks }
import ./planing { Plane, Shavings }

pub view Scene() {
  live frame = Outline.of_frame(game.work.frame)
  live origin = layout.door_origin(game.work)

  <div class="stage">
    <svg
      id="scene"
      class.at-bench={game.is_on_bench}
      viewBox="0 0 {layout.width} {layout.height}"
      role="img"
      aria-label="The basement door"
      on.pointerdown={hand.press_down(event)}
      on.pointermove={hand.follow(event)}
      on.pointerup={hand.lift(event)}
      on.pointercancel={hand.let_go()}
      on.pointerleave={hand.leave(event)}
    >
      <Hall/>
      <g transform="translate({layout.doorway.svg()})"><Casing frame={@frame}/></g>
      <g
        class="door"
        class.is-shut={game.work.is_shut()}
        style.translate="{@origin.x}px {@origin.y}px"
      >
        <Leaf leaf={layout.door_as_seen(game.work)}/>
        if game.work.chalk is some(chalk) and game.work.stage != :signed_off {
          <Marks chalk={chalk} leaf={game.work.door} edges={hand.edges}/>
        }
      </g>
      <Shavings strokes={game.strokes}/>
      <g transform="translate({@origin.svg()})">
        if hand.spot is some(spot) and game.is_on_bench {
          <Plane edges={hand.edges} spot={spot} stroke={hand.stroke}/>
        }
      </g>
    </svg>
    if hand.notice is some(notice) { <p class="notice" role="alert">{notice}</p> }
  </div>
}
