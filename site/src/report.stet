// The final score, once a door has been signed off.
import icons { Icon }
import ./game
import ./par { Par }
import ./rating { StarCount, most_stars }
import ./stars { Stars }

table remark(score: Int) -> Str {
  100     => "Band? What band?"
  90..=99 => "Quiet as a library."
  75..=89 => "Just a distant jingle."
  50..=74 => "You can still name the tune."
  else    => "You could sing along."
}

// The card can cover the door in a small window, so it can be put away.
pub view Report() {
  var is_put_away = false

  if @is_put_away {
    <button class="stub" aria-label="Show the score" autofocus on.click={@is_put_away = false}>
      <Icon name={icons.award}/> "Score"
    </button>
  } else {
    <Card on.put_away={@is_put_away = true}/>
  }
}

view Card(on.put_away) {
  live score = game.leaks.quietness()
  live shims = game.work.door.shims
  live earned = game.work.rating().stars(game.par.strokes)

  <section class="paper-note light" aria-label="Final score" tabindex="-1" autofocus>
    <div class="heading">
      <p class="muted">"{game.job.address()} is signed off"</p>
      <button class="small" on.click={on.put_away()}>"Put away"</button>
    </div>
    <p class="total"><b id="score">{@score}</b> " out of 100 for quietness"</p>
    <h2>{remark(@score)}</h2>
    <p class="awards">
      <Stars earned={@earned}/>
      if game.is_new_best { <b id="new-best">"New best"</b> }
    </p>
    if @earned < most_stars {
      <NextStar earned={@earned} goal={game.par} key={game.job.address()}/>
    }
    <dl>
      <dt>"Spots still leaking"</dt> <dd>{game.leaks.gaps.count(gap => gap > 0)}</dd>
      <dt>"Strokes"</dt> <dd>"{game.work.stroke_count}, par {game.par.strokes}"</dd>
      <dt>"Shims"</dt> <dd>{@shims.upper + @shims.lower}</dd>
      <dt>"Strips of felt"</dt> <dd>{game.work.felt.strips.size}</dd>
    </dl>
    <button class="primary" on.click={game.begin(game.next_job())}>
      "Next door" <Icon name={icons.arrow_right}/>
    </button>
    <button class="link" on.click={game.begin(game.job)}>"Try this frame again"</button>
  </section>
}

view NextStar(earned: StarCount, goal: Par) {
  var shows_hint = false

  <div class="next-star">
    <p id="next-star">
      match earned {
        0 => "Score 90 for one star."
        1 => "Score 100 for two stars."
        else => "Score 100 in {goal.strokes} strokes for three stars."
      }
    </p>
    <button class="small" aria-expanded={@shows_hint} on.click={@shows_hint = true}>"Hint"</button>
    // Taking the focus has it read out, and scrolls a short card to it.
    if @shows_hint {
      <p id="hint" tabindex="-1" autofocus>
        "Par can be made with {goal.shims.upper} upper and {goal.shims.lower} lower shims."
      </p>
    }
  </div>
}
