import widgets/dialog
import widgets/shortcuts
import widgets/tooltips
import ./commands { Action }
import ./game
import ./hindsight
import ./playback
import ./views/help { Help }
import ./views/masthead { Masthead }
import ./views/neighbor { Neighbor }
import ./views/panel { Panel }
import ./views/roll_call { RollCall }
import ./views/stage { Stage }

view Page() {
  var listener = shortcuts.Listener()
  var shows_help = false

  fn run(chosen: Action) {
    match chosen {
      :play(move) => game.play(move)
      :skip => playback.stop()
      :help => @shows_help = true
    }
  }

  <main
    class="dark"
    on.keydown={if @listener.press(event, commands.all) is some(chosen) { run(chosen) }}
  >
    <Masthead on.help={@shows_help = true}/>
    <div class="board">
      <Stage/>
      <div class="column">
        <Panel/>
        if hindsight.is_open {
          <RollCall home={game.now.roost}/>
        } else if game.picked is some(bat) {
          <Neighbor key={bat} now={game.shown} bat={bat}/>
        }
      </div>
    </div>
    if @shows_help { <Help on.close={@shows_help = false}/> }
    <dialog.ConfirmDialog/>
    <tooltips.Tooltips/>
  </main>
}
