// The top of the page.
import icons { Icon }
import widgets/dialog
import ../game
import ../sound
import ./calendar { Calendar }

pub view Masthead(on.help) {
  <header class="masthead">
    <h1>"Supper Among Bats"</h1>
    <Calendar now={game.shown}/>
    <div class="tools">
      <Tool
        label={if sound.is_on { "Turn sound off" } else { "Turn sound on" }}
        on.click={sound.toggle()}
      >
        <Icon name={if sound.is_on { icons.volume_2 } else { icons.volume_x }}/>
      </Tool>
      <Tool label="New season" on.click={await leave_season()}>
        <Icon name={icons.rotate_ccw}/>
      </Tool>
      <button type="button" class="ghost" aria-label="How to play" on.click={on.help()}>
        <Icon name={icons.book_open}/><span class="wide-only">"How to play"</span>
      </button>
    </div>
  </header>
}

view Tool(label: Str, children: view(), ...button) {
  <button type="button" class="ghost icon" aria-label={label} data-tip={label} ...>
    children()
  </button>
}

fn leave_season() {
  if game.is_under_way {
    is_sure = await dialog.confirm(
      "Leave this roost?",
      detail: "You'll start again on the first night, among strangers.",
      accept: "Leave",
      decline: "Stay",
    )
    if not is_sure { return }
  }

  game.start_new_season()
}
