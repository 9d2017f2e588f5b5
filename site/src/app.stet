import ./panels/tray { Tray }
import ./play
import ./scene/scene { Scene }

view Page() {
  <main class="game light">
    <header>
      <h1>"Four Buckets of Paint"</h1>
      <h2>{play.level.name}</h2>
    </header>
    <Scene/>
    <Tray/>
  </main>
}
