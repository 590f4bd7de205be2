// The controls for the shims and the chalk, the felt that is left, and the strokes so far.
import icons { Icon }
import ./chalk { Mark }
import ./door { Hinge, ShimCount }
import ./game

pub view Toolbox() {
  <div class="toolbox">
    for hinge in Hinge.all { <ShimStack hinge={hinge}/> }
    <div class="tool chalk">
      <span>"Chalk" <small id="chalk-left">"{game.work.chalk_left} left"</small></span>
      <button disabled={not game.work.allows(:chalk)} on.click={game.make(:chalk)}>
        "Chalk it"
      </button>
    </div>
    <ul class="key">
      <li>"Shavings needed:"</li>
      for mark in Mark.all if mark.lines > 0 {
        <li><b class={mark.name} aria-hidden="true">{"|".repeat(mark.lines)}</b> {mark.meaning}</li>
      }
    </ul>
    <div class="tool">
      <span>"Felt" <small id="felt-left">"{game.work.felt.spare()} left"</small></span>
      for strip in 0..game.work.felt.supply {
        <i class="strip" class.is-used={strip >= game.work.felt.spare()}></i>
      }
    </div>
    <div class="tool" role="status">
      <span id="strokes">"Strokes {game.work.stroke_count}, par {game.par.strokes}"</span>
    </div>
  </div>
}

pub fn can_shim(hinge: Hinge, change: Int) -> Bool {
  shimmed(hinge, change) is some(count) and game.work.allows(:shim(hinge, count))
}

pub fn shim(hinge: Hinge, change: Int) {
  if shimmed(hinge, change) is some(count) { game.make(:shim(hinge, count)) }
}

fn shimmed(hinge: Hinge, change: Int) -> ShimCount? {
  ShimCount.of(game.work.door.shims.behind(hinge) + change)
}

view ShimStack(hinge: Hinge) {
  <div class="tool">
    <span>
      if hinge == :upper { "Upper shims" } else { "Lower shims" }
    </span>
    <button
      class="icon"
      aria-label="Remove {hinge.name} shim"
      disabled={not can_shim(hinge, -1)}
      on.click={shim(hinge, -1)}
    >
      <Icon name={icons.minus}/>
    </button>
    <output>{game.work.door.shims.behind(hinge)}</output>
    <button
      class="icon"
      aria-label="Add {hinge.name} shim"
      disabled={not can_shim(hinge, 1)}
      on.click={shim(hinge, 1)}
    >
      <Icon name={icons.plus}/>
    </button>
  </div>
}
