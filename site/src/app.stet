import widgets/dialog
import ./corner { Corner }
import ./game
import ./help { Help }
import ./keys
import ./panel { Panel }
import ./progress
import ./report { Report }
import ./scene/scene { Scene }
import ./speakers { AudioThread, Speakers }
import ./welcome { Welcome }

with Speakers = AudioThread {}

// No handler goes around the three functions that save the game, or scraps a door in any other way.
claim never uses Storage.set except [game.make, game.undo, game.begin]
claim never uses progress.Progress.begin except [game.begin]

view Page() {
  <main class="dark house-{game.job.theme().name}" on.keydown={keys.press(event)}>
    <Scene>
      <Corner/>
      if game.is_over { <Report/> } else { <Welcome/> }
    </Scene>
    <Panel/>
    <Help/>
    <dialog.ConfirmDialog/>
  </main>
}
