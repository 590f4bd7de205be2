// The note that greets the player, and asks before any sound is made.
import icons { Icon }
import ./speakers

var is_dismissed = false

pub view Welcome() {
  if not @is_dismissed {
    <section class="paper-note light" aria-label="Welcome">
      <h2>"There's a band in the basement."</h2>
      <p>
        "The new door would keep them quiet, if only it would shut. "
        <b>"Shim"</b>
        " it to match the crooked frame, "
        <b>"plane"</b>
        " off what binds, and "
        <b>"listen"</b>
        " for what still leaks."
      </p>
      <p>"Go gently. Shavings don't grow back."</p>
      <button class="primary" autofocus on.click={start(with_sound: true)}>
        <Icon name={icons.volume_2}/> "Start with sound"
      </button>
      <button class="link" on.click={start(with_sound: false)}>"Play in silence"</button>
    </section>
  }
}

fn start(with_sound: Bool = false) {
  if with_sound != (speakers.status == :on) { speakers.toggle() }
  dismiss()
}

pub fn dismiss() { @is_dismissed = true }
