import ./views/panel { Panel }
import ./views/stage { Stage }

view Page() {
  <main class="dark">
    <header class="masthead"><h1>"Supper Among Bats"</h1></header>
    <div class="board">
      <Stage/>
      <div class="column"><Panel/></div>
    </div>
  </main>
}
