import widgets/tooltips
import ./game
import ./hindsight
import ./views/calendar { Calendar }
import ./views/neighbor { Neighbor }
import ./views/panel { Panel }
import ./views/roll_call { RollCall }
import ./views/stage { Stage }

view Page() {
  <main class="dark">
    <header class="masthead">
      <h1>"Supper Among Bats"</h1>
      <Calendar now={game.shown}/>
    </header>
    <div class="board">
      <Stage/>
      <div class="column">
        <Panel/>
        if hindsight.is_open {
          <RollCall home={game.now.roost}/>
        } else if game.picked is some(bat) {
          <Neighbor key={bat} now={game.shown} bat={bat}/>
        }
      </div>
    </div>
    <tooltips.Tooltips/>
  </main>
}
