// The quietness of the hallway, and how much of each range the player is hearing.
import ./advice
import ./ear
import ./game
import ./leaks { Range }
import ./volume

pub view Meter() {
  <div class="meter">
    <p class="score"><b id="quietness">{game.leaks.quietness()}</b> "Quietness"</p>
    <div class="ranges">
      <p id="reading" aria-live="polite">{advice.reading(game.work, ear.listener)}</p>
      for range in Range.all.reversed() {
        level = volume.percent(ear.heard.of(range))
        <span>{range.label}</span>
        <div
          class="track"
          id="level-{range.name}"
          role="meter"
          aria-label={range.label}
          aria-valuenow={level}
        >
          <div style.width="{level}%"></div>
        </div>
      }
    </div>
  </div>
}
