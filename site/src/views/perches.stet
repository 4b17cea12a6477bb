// Names, speech and buttons, laid over the bats on the canvas so that a keyboard can reach them.
import ../cast
import ../device
import ../game
import ../news
import ../playback
import ../rules/bats { Bat, you }
import ../rules/season { Season }
import ../standing
import ./parts { Drops, Hearts, Name }

pub view Perches(now: Season) {
  for bat in bats.all {
    grip = device.stage.foothold(bat)
    <div
      class="perch {device.stage.name}"
      style.left="{100.0 * grip.x / device.stage.width}%"
      style.top="{100.0 * grip.y / device.stage.height}%"
    >
      if bat == you {
        <div class="tag">
          <Name bat={bat}/><span class="food"><Drops count={now.roost.body(you).food}/></span>
        </div>
      } else {
        <NeighborTag now={now} bat={bat}/>
      }
      if now.roost.promise?.lender == bat {
        <span class="owed" role="img" aria-label="You owe {cast.name(bat)} a portion">
          "Owed" <Drops count={1}/>
        </span>
      }
      is_calling = bat == you and playback.awaited?.move == :beg
      if news.speech(now.roost.minds[you].about[bat], is_calling) is some(words) {
        <span class="speech" key={words}>{words}</span>
      }
      if now.allows(:give(bat)) and device.stage == :wide {
        <button
          type="button"
          class="give"
          aria-label="Give to {cast.name(bat)}"
          on.click={game.play(:give(bat))}
        >
          <Drops count={1}/>"Give"
        </button>
      }
    </div>
  }
}

view NeighborTag(now: Season, bat: Bat) {
  live is_alive = now.roost.body(bat).is_alive()
  live attitude = standing.attitude(now.roost.minds[bat].about[you])

  <button
    type="button"
    class="plain tag"
    class.gone={not @is_alive}
    aria-label="{cast.name(bat)} {if @is_alive { @attitude.label } else { "has starved" }}"
    aria-pressed={game.picked == bat}
    on.click={game.toggle_pick(bat)}
  >
    <Name bat={bat}/>
    if @is_alive { <Hearts attitude={@attitude}/> }
  </button>
}
