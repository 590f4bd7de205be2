import ./game
import ./hand
import ./panel { Panel }
import ./scene/scene { Scene }

view Page() {
  <main class="dark house-{game.job.theme().name}" on.keydown.escape={hand.let_go()}>
    <Scene/>
    <Panel/>
  </main>
}
