// How much of a finished season the web of gifts is showing.
import ./device
import ./game

pub var nights_shown = 0

pub live is_open = game.shown.phase == :over
pub live nights = game.now.roost.past[..min(@nights_shown, game.now.roost.past.size)]

var is_weaving = false

// The web weaves itself a night at a time, until you take over.
task weave {
  restart on @is_open

  @nights_shown = if device.prefers_stillness() { game.now.roost.past.size } else { 0 }
  @is_weaving = @is_open
  while @is_weaving and @nights_shown < game.now.roost.past.size {
    @nights_shown += 1
    await sleep(220ms)
  }
}

pub fn show(count: Int) {
  @is_weaving = false
  @nights_shown = count
}
