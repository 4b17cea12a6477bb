import widgets/tooltips
import ./game
import ./hindsight
import ./views/calendar { Calendar }
import ./views/neighbor { Neighbor }
import ./views/panel { Panel }
import ./views/stage { Stage }

view Page() {
  <main class="dark">
    <header class="masthead">
      <h1>"Supper Among Bats"</h1>
      <Calendar now={game.shown}/>
    </header>
    <div class="board">
      <Stage/>
      <div class="column">
        <Panel/>
        if not hindsight.is_open and game.picked is some(bat) {
          <Neighbor key={bat} now={game.shown} bat={bat}/>
        }
      </div>
    </div>
    <tooltips.Tooltips/>
  </main>
}
