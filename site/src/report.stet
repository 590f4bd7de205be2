// The final score, once a door has been signed off.
import icons { Icon }
import ./game

table remark(score: Int) -> Str {
  100     => "Band? What band?"
  90..=99 => "Quiet as a library."
  75..=89 => "Just a distant jingle."
  50..=74 => "You can still name the tune."
  else    => "You could sing along."
}

// The card can cover the door in a small window, so it can be put away.
pub view Report() {
  var is_put_away = false

  if @is_put_away {
    <button class="stub" aria-label="Show the score" autofocus on.click={@is_put_away = false}>
      <Icon name={icons.award}/> "Score"
    </button>
  } else {
    <Card on.put_away={@is_put_away = true}/>
  }
}

view Card(on.put_away) {
  live score = game.leaks.quietness()
  live shims = game.work.door.shims

  <section class="paper-note light" aria-label="Final score" tabindex="-1" autofocus>
    <div class="heading">
      <p class="muted">"{game.job.address()} is signed off"</p>
      <button class="small" on.click={on.put_away()}>"Put away"</button>
    </div>
    <p class="total"><b id="score">{@score}</b> " out of 100 for quietness"</p>
    <h2>{remark(@score)}</h2>
    <dl>
      <dt>"Spots still leaking"</dt> <dd>{game.leaks.gaps.count(gap => gap > 0)}</dd>
      <dt>"Shavings"</dt> <dd>{game.strokes.size}</dd>
      <dt>"Shims"</dt> <dd>{@shims.upper + @shims.lower}</dd>
      <dt>"Strips of felt"</dt> <dd>{game.work.felt.strips.size}</dd>
    </dl>
    <button class="primary" on.click={game.begin(game.next_job())}>
      "Next door" <Icon name={icons.arrow_right}/>
    </button>
    <button class="link" on.click={game.begin(game.job)}>"Try this frame again"</button>
  </section>
}
