import ../story
import ./night { Worth }
import ./players { Style, play_borrower, play_on_a_whim, play_out }
import ./script { Script }
import ./season { least_new_seed }

fn worths_between(nights: [Night], from: Bat, to: Bat) -> List<Worth> {
  nights.flat_map(it => it.gifts).filter(it => it.from == from and it.to == to).map(it => it.worth)
}

test "the story's gifts, lies and rescues are all counted" {
  nights = story.until(18, :over).game.roost.past
  expect worths_between(nights, you, 2) == [:supper, :supper, :extra, :extra]
  expect worths_between(nights, 7, you) == [:life]
  expect [(you, 2), (7, you), (you, 7)].map(((from, to)) => gift_count(nights, from, to))
    == [4, 1, 0]
  expect bats.all.map(bat => false_pleas(nights, bat)) == [0, 0, 5, 0, 0, 0, 0, 0]

  // You store Mora's presents of nights 12 and 13, and live on them on nights 13 and 14.
  expect rescues(nights).map(it => (it.night + 1, it.giver, it.saved_life))
    == [(5, 2, false), (11, 2, false), (12, 2, false), (13, 2, false), (17, 7, true)]
}

test "a hermit meets the same fate as a loner whom nobody fed" (seed: Int) {
  game = play_out(seed, :loner).game
  expect night_a_hermit_starves(game) == game.roost.past.find_where(it => it.deaths.has(you))
}

test "if no food passed to or from you, the hermit's fate is yours, however you hunted and ate" {
  set_time_limit(120s)
  var fates = Set<Int?>()
  for seed in least_new_seed - 1000..least_new_seed + 1000 {
    game = play_on_a_whim(seed, Style.all[seed % 4]).game
    if game.roost.past.flat_map(it => it.gifts).any(it => it.from == you or it.to == you) {
      continue
    }

    fate = if game.roost.body(you).is_alive() { none } else { some(game.night()) }
    expect night_a_hermit_starves(game) == fate
    _ = fates.add(fate)
  }

  // These seasons end in a death on each night from the third to the last, and in survival.
  expect fates.size == 17
}

// Notes each rescue as it happens, from your reserves and your own memory, and not from the record.
fn rescues_as_lived(played: Script) -> List<Rescue> {
  var game = Season(played.game.seed), lived = List<Rescue>()
  for move in played.moves {
    before = copy game.roost
    game.play(move)
    if move is not :beg | :settle or before.body(you).food > 0 { continue }
    for giver in bats.others {
      (known, now) = (before.minds[you].about[giver], game.roost.minds[you].about[giver])
      if now.favors + now.presents == known.favors + known.presents { continue }
      var unfed = copy before
      unfed.sleep(:modest)
      lived.push(Rescue { night: game.night(), giver, saved_life: not unfed.body(you).is_alive() })
    }
  }

  lived
}

test "a rescue saved your life just if you'd have died that night without it" {
  set_time_limit(120s)
  var most_lives = 0
  for seed in 0..400 {
    for style in [Style.sharer, :taker] {
      played = play_out(seed, style)
      lived = rescues_as_lived(played)

      // A gift that came while you had food may be a rescue too, which beads.tests checks.
      past = played.game.roost.past
      had_food = List.filled_by(past.size, number => {
        past[number].gifts.any(it => it.to == you and it.worth == :extra)
      })

      expect rescues(past).filter(it => it.saved_life or not had_food[it.night]) == lived
      most_lives = max(most_lives, lived.count(it => it.saved_life))
    }
  }

  // About one sharer in 150 is saved twice, and these seeds have to include one.
  expect most_lives >= 2
}

// This watches your suppers as you play them, and doesn't read them from the record.
fn plain_hermit(played: Script) -> Int? {
  var game = Season(played.game.seed), food = 0, strength = 3
  for move in played.moves {
    if move is :hunt(ground) {
      luck = Luck { seed: game.seed, night: game.night(), bat: you }
      food += hunt.fly(luck, ground, game.weather(), strength).portions()
    }

    if move is :sup(appetite) {
      feasts = if food == game.roost.body(you).food { appetite == :feast } else { food >= 3 }
      strength = if food == 0 { min(strength, 3) - 1 } else if feasts { 4 } else { 3 }
      if strength == 0 { return game.night() }
      food = Int(food > 1 + Int(feasts))
    }

    game.play(move)
  }

  none
}

test "a hermit lives on its own dice alone, and eats as you did just when it has what you had" {
  set_time_limit(120s)
  for seed in 0..2000 {
    style = Style.all[seed % 4]
    for played in [play_out(seed, style), play_on_a_whim(seed, style), play_borrower(seed)] {
      expect night_a_hermit_starves(played.game) == plain_hermit(played)
    }
  }
}
