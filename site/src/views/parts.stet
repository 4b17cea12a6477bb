// Small pieces that several views share.
import icons { Icon }
import ../cast
import ../rules/bats { Bat }
import ../standing { Attitude }

// A large button for one of your choices. Its children say what would come of it.
pub view Choice(id: HtmlName, title: Str, children: view(), ...button) {
  <button type="button" class="plain choice" aria-label={title} aria-describedby="{id}-outcome" ...>
    <strong>{title}</strong>
    <span id="{id}-outcome" class="outcome">children()</span>
  </button>
}

pub view Name(bat: Bat) {
  <b style.color={cast.character(bat).fur}>{cast.name(bat)}</b>
}

pub view Drops(count: Int) {
  <span class="drops" aria-hidden="true">
    for drop in 0..count { <i></i> }
  </span>
}

pub view Hearts(attitude: Attitude) {
  <span class="hearts">
    if attitude.hearts < 0 {
      for crack in 0..-attitude.hearts {
        <span class="cracked"><Icon name={icons.heart_crack}/></span>
      }
    } else {
      for heart in 0..Attitude.devoted.hearts {
        <span class.full={heart < attitude.hearts}><Icon name={icons.heart}/></span>
      }
    }
  </span>
}
