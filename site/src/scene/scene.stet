// The picture, from the back wall forward.
import ../audio/songs
import ../ear
import ../felt
import ../game
import ../hand
import ../layout
import ../notice
import ../outline { Outline }
import ../save
import ./basement { Basement }
import ./hall { Casing, Hall }
import ./household { Cat, Picture }
import ./leaf { Leaf }
import ./listening { Crack, Ear, FoundLeaks, Strip }
import ./marks { Marks }
import ./planing { Plane, Shavings, Stroke }

live frame = Outline.of_frame(game.work.frame)
live beat = (60.0 / songs.song_at(game.job.theme()).beats_a_minute).round_to(3)
live origin = layout.door_origin(game.work)

pub view Scene(children: view()) {
  <div class="stage">
    <svg
      id="scene"
      class.at-bench={game.is_on_bench}
      viewBox="0 0 {layout.width} {layout.height}"
      role="application"
      aria-label="The basement door. The arrow keys move around its rim, and Space uses the tool."
      tabindex="0"
      style.--beat="{@beat}s"
      on.keydown.space.prevent={if not event.repeat { hand.use_tool() }}
      on.pointerdown={hand.press_down(event)}
      on.pointermove={hand.follow(event)}
      on.pointerup={hand.lift(event)}
      on.pointercancel={hand.interrupt(:pointer_canceled(event.id))}
      on.contextmenu={hand.interrupt(:browser_menu)}
      on.pointerleave={hand.leave(event)}
    >
      <Hall/>
      <Picture bass={game.leaks.heard(:hallway).bass}/>
      <g transform="translate({layout.doorway.svg()})"><BehindDoor/></g>
      <g
        class="door"
        class.is-shut={game.work.is_shut()}
        style.translate="{@origin.x}px {@origin.y}px"
      >
        <Leaf leaf={layout.door_as_seen(game.work)} is_shut={game.work.is_shut()}/>
        if game.work.chalk is some(chalk) and not game.work.is_shut() {
          <Marks chalk={chalk} leaf={game.work.door} edges={hand.edges}/>
        }
      </g>
      <g transform="translate({layout.doorway.svg()})"><AroundRim/></g>
      <Cat quietness={game.leaks.quietness()}/>
      <Shavings passes={game.plane_passes}/>
      if game.is_on_bench {
        <g transform="translate({layout.bench.svg()})"><AtBench/></g>
      }
    </svg>
    children()
    if save.is_lost {
      <p class="notice lost-save" role="alert">"Your saved game couldn't be read."</p>
    } else if notice.latest is some(reason) and not game.is_over {
      <p class="notice" role="alert">{reason.words}</p>
    }
  </div>
}

view BehindDoor() {
  <Casing frame={@frame}/>
  <g class="downstairs" class.is-seen={game.is_on_bench}>
    <Basement band={game.job.theme().band}/>
  </g>
  if not game.is_on_bench and not game.work.is_shut() {
    <Crack edges={hand.edges} crack={game.leaks.crack}/>
  }
}

view AroundRim() {
  <FoundLeaks leaks={game.leaks} found={ear.listened_to} edges={hand.edges} frame={@frame}/>
  for strip in game.work.felt.strips key strip.first { <Strip frame={@frame} strip={strip}/> }
  if ear.listener is :ear(spot) {
    if game.work.is_shut() and game.leaks.gaps[spot] > 0 and game.work.allows(:lay_felt(spot)) {
      <Strip frame={@frame} strip={felt.strip_at(spot)} is_planned={true}/>
    }
    <Ear edges={hand.edges} spot={spot} heard={ear.heard}/>
  }
}

view AtBench() {
  if hand.stroke is some(stroke) { <Stroke edges={hand.edges} stroke={stroke}/> }
  if hand.spot is some(spot) {
    <Plane edges={hand.edges} spot={spot} stroke={hand.stroke}/>
  }
}
