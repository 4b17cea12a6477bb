// How much of a finished season the web of gifts is showing.
import ./device
import ./game
import ./rules/bats { Bat, you }

pub var nights_shown = 0

// The bat whose threads are lit.
pub var focus: Bat = you

pub live is_open = game.shown.phase == :over
pub live nights = game.now.roost.past[..min(@nights_shown, game.now.roost.past.size)]

var is_weaving = false

// The web weaves itself a night at a time, until you take over.
task weave {
  restart on @is_open

  @focus = you
  @nights_shown = if device.prefers_stillness() { game.now.roost.past.size } else { 0 }
  @is_weaving = @is_open
  while @is_weaving and @nights_shown < game.now.roost.past.size {
    @nights_shown += 1
    await sleep(220ms)
  }
}

pub fn show(count: Int) {
  @is_weaving = false
  @nights_shown = count
}

pub fn toggle_focus(bat: Bat) {
  @focus = if @focus == bat { you } else { bat }
}
