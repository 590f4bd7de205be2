import widgets/dialog
import ./corner { Corner }
import ./game
import ./help { Help }
import ./keys
import ./panel { Panel }
import ./report { Report }
import ./scene/scene { Scene }
import ./speakers { AudioThread, Speakers }
import ./welcome { Welcome }

with Speakers = AudioThread {}

view Page() {
  <main class="dark house-{game.job.theme().name}" on.keydown={keys.press(event)}>
    <Scene>
      <Corner/>
      if game.is_over { <Report/> } else { <Welcome/> }
    </Scene>
    <Panel/>
    <Help/>
    <dialog.ConfirmDialog/>
  </main>
}
