// The season that's being played. Only its seed and your moves are kept, and the rest follows.
import json { Json }
import storage
import ./playback
import ./rules/bats { Bat }
import ./rules/season { Move, least_new_seed, replay }
import ./scene/cutscene { Cutscene }

data Save { seed: Int, moves: List<Move> = [] }
Save is Json

fn fresh_seed() -> Int { least_new_seed + Random.below(1_000_000_000) }

var first_seed = fresh_seed()
live save = storage.slot("season", Save { seed: @first_seed }, on.outside_change: playback.stop())

pub live now = replay(@save.value.seed, @save.value.moves)

// A new season stands in for a save that can't be read, which is left alone until you move. A page
// that already has a season goes on with it, whatever the storage holds.
pub live is_stand_in = @save.is_unreadable and @save.found is none

// A season isn't over for you until its ending is on the screen.
pub live is_under_way = not @save.value.moves.is_empty() and @shown.phase != :over

// The words on the page lag behind the season while a move plays out.
pub live shown = playback.awaited?.before else @now

// A move is saved before it's shown, so reloading can't undo a bad roll.
pub fn play(move: Move) {
  if playback.awaited is not none or not @now.allows(move) { return }
  before = @now
  @save.set(Save { seed: @now.seed, moves: @save.value.moves + [move] })
  playback.start(Cutscene { move, before, after: @now })
}

// Only a gift can be taken back, since every other move shows you something new.
pub live can_take_back = @now.phase == :sharing and @save.value.moves.last() is some(:give(_))

pub fn take_back() {
  if not @can_take_back { return }
  playback.stop()
  moves = @save.value.moves
  @save.set(Save { seed: @now.seed, moves: moves[..moves.size - 1] })
}

pub fn start_new_season() { start(fresh_seed()) }

pub fn restart_season() { start(@now.seed) }

fn start(seed: Int) {
  playback.stop()
  @picked = none
  @save.set(Save { seed })
}

// The neighbor that you're looking at.
pub var picked: Bat? = none

pub fn toggle_pick(bat: Bat) {
  @picked = if @picked == bat { none } else { bat }
}
