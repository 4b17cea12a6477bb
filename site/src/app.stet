import widgets/dialog
import widgets/shortcuts
import widgets/tooltips
import ./commands { Action }
import ./device
import ./game
import ./hindsight
import ./playback
import ./views/help { Help }
import ./views/knots { WebKey }
import ./views/masthead { Masthead }
import ./views/neighbor { Neighbor }
import ./views/panel { Panel }
import ./views/roll_call { RollCall }
import ./views/stage { Stage }

view Page() {
  var listener = shortcuts.Listener()
  var shows_help = false

  // Where the column scrolls inside itself, each new choice starts at its top.
  task rewind_column {
    restart on game.shown.phase, game.shown.request

    Window.scroll("column", 0, 0)
  }

  fn run(chosen: Action) {
    match chosen {
      :play(move) => game.play(move)
      :skip => playback.stop()
      :help => @shows_help = true
    }
  }

  <main
    class="dark"
    class.sideways={device.is_sideways}
    on.keydown={if @listener.press(event, commands.all) is some(chosen) { run(chosen) }}
  >
    <Masthead on.help={@shows_help = true}/>
    if game.is_stand_in {
      <p class="unreadable" role="alert">
        "Your saved season couldn't be read, so this is a new one. Your first move will replace it."
      </p>
    }
    <div class="board">
      <Stage/>
      <div id="column" class="column">
        <Panel/>
        if hindsight.is_open {
          if device.is_sideways { <WebKey/> }
          <RollCall home={game.now.roost}/>
        } else if game.picked is some(bat) {
          <Neighbor key={bat} now={game.shown} bat={bat}/>
        }
      </div>
    </div>
    if @shows_help { <Help on.close={@shows_help = false}/> }
    <dialog.ConfirmDialog/>
    <tooltips.Tooltips/>
  </main>
}
