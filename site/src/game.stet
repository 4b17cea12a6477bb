// The season that's being played. Only its seed and your moves are kept, and the rest follows.
import json { Json }
import storage
import ./rules/bats { Bat }
import ./rules/season { Move, replay }

data Save { seed: Int, moves: List<Move> = [] }
Save is Json

fn fresh_seed() -> Int { Random.below(1_000_000_000) }

var first_seed = fresh_seed()
live save = storage.slot("season", Save { seed: @first_seed })

pub live now = replay(@save.value.seed, @save.value.moves)

pub fn play(move: Move) {
  if not @now.allows(move) { return }
  @save.set(Save { seed: @now.seed, moves: @save.value.moves + [move] })
}

// Only a gift can be taken back, since every other move shows you something new.
pub live can_take_back = @now.phase == :sharing and @save.value.moves.last() is some(:give(_))

pub fn take_back() {
  if not @can_take_back { return }
  moves = @save.value.moves
  @save.set(Save { seed: @now.seed, moves: moves[..moves.size - 1] })
}

pub fn start_new_season() {
  @picked = none
  @save.set(Save { seed: fresh_seed() })
}

// The neighbor that you're looking at.
pub var picked: Bat? = none

pub fn toggle_pick(bat: Bat) {
  @picked = if @picked == bat { none } else { bat }
}
