// A bead has to say what really came of its gift. In these roosts, one softhearted bat is
// everyone's old friend and the rest are mean, so that what's rare in the game is common.
import random { Rng }
import ../rules/bats { Bat, bat_count, you }
import ../rules/body { Appetite }
import ../rules/dice { Face }
import ../rules/hunt { Hunt, Hunts }
import ../rules/mind { Nature }
import ../rules/night { Night }
import ../rules/roost { Roost }
import ./web

const darling: Bat = 1

// The darling is rich at first, which puts the others in its debt, and then just gets by.
fn draw_catch(edit rng: Rng, bat: Bat, night: Int) -> Face {
  if bat == darling {
    return if night < 3 { 4 } else { 1 }
  }

  [0, 0, 0, 0, 1, 2, 4][rng.below(7)]
}

fn live_a_night(edit home: Roost, edit rng: Rng) {
  var hunts: Hunts = [none; bat_count]
  for bat in home.living() {
    roll: List<Face> = [draw_catch(edit rng, bat, home.past.size)]
    hunts[bat] = Hunt { ground: :forest, patch: rng.below(3), roll }
  }

  home.come_home(hunts)
  if home.body(you).is_alive() and rng.chance(0.3) { home.beg(you) }
  for _ in 0..rng.below(4) {
    to = bats.others[rng.below(7)]
    if home.larder.can_pass(you, to) { home.give(you, to) }
  }

  home.share()
  home.sleep(Appetite.all[rng.below(2)])
}

fn at_every_dawn(check: fn(Roost)) {
  for seed in 0..600 {
    var rng = random.new(seed)
    var natures = [Nature.scrounger; bat_count]
    natures[darling] = :softhearted
    var home = Roost(natures, bats.all.map(bat => (darling, bat)))
    for _ in 0..10 {
      live_a_night(edit home, edit rng)
      check(home)
    }
  }
}

fn nights_spared(nights: [Night], bat: Bat) -> Int {
  threads = web.weave(nights, :wide, you).threads.filter(it => it.to == bat)
  threads.sum(thread => thread.beads.count(worth => worth != :extra))
}

test "the web never says that a bat was spared a night on which it went hungry" {
  set_time_limit(120s)
  var fed_in_vain = 0
  at_every_dawn(home => {
    last = home.past.size - 1
    for bat in bats.all.filter(it => home.body(it).empty_nights > 0) {
      expect nights_spared(home.past, bat) == nights_spared(home.past[..last], bat)
      fed_in_vain += home.past[last].gifts.count(it => it.to == bat)
    }
  })

  expect fed_in_vain >= 5
}
