import ./game
import ./panel { Panel }
import ./scene/scene { Scene }

view Page() {
  <main class="dark house-{game.job.theme().name}">
    <Scene/>
    <Panel/>
  </main>
}
