// The controls of the web of gifts: a button over each bat, a slider through the nights, and a key.
import ../cast
import ../device
import ../game
import ../hindsight
import ../rules/bats { you }
import ./parts { Name }

pub view Knots() {
  <hgroup><h2>"The web of gifts"</h2><p><span>"Pick a bat to light its threads."</span></p></hgroup>
  for bat in bats.all {
    at = device.stage.knot(bat)
    <button
      type="button"
      class="plain knot {device.stage.name}"
      class.upper={device.stage.has_name_above(bat)}
      style.left="{100.0 * at.x / device.stage.width}%"
      style.top="{100.0 * at.y / device.stage.height}%"
      aria-label={
        if bat == you { "Light your threads" } else { "Light the threads of {cast.name(bat)}" }
      }
      aria-pressed={hindsight.focus == bat}
      on.click={hindsight.toggle_focus(bat)}
    >
      <span><Name bat={bat}/></span>
    </button>
  }
}

pub view WebKey() {
  <div class="web-key">
    <label>
      <span>"Gifts up to night {hindsight.nights.size}"</span>
      <input
        type="range"
        aria-label="Nights shown"
        min="1"
        max={game.now.roost.past.size}
        value={hindsight.nights_shown}
        on.input={hindsight.show(value)}
      />
    </label>
    <ul>
      <li><i class="life"></i>"Saved a life"</li>
      <li><i class="supper"></i>"Spared an empty night"</li>
      <li><i></i>"Extra, or passed on"</li>
    </ul>
  </div>
}
