// A bead has to say what really came of its gift. In these roosts, one softhearted bat is
// everyone's old friend and the rest are mean, so that what's rare in the game is common.
import random { Rng }
import ../rules/bats { Bat, bat_count, you }
import ../rules/body { Appetite }
import ../rules/dice { Face }
import ../rules/hunt { Hunt, Hunts }
import ../rules/mind { Nature }
import ../rules/night { Night }
import ../rules/players { Style, next_move, play_borrower, play_feaster }
import ../rules/recap { Rescue, Upshot }
import ../rules/roost { Roost }
import ../rules/season { Season, least_new_seed }
import ./web

const darling: Bat = 1

// The darling is rich at first, which puts the others in its debt, and then just gets by.
fn draw_catch(edit rng: Rng, bat: Bat, night: Int) -> Face {
  if bat == darling {
    return if night < 3 { 4 } else { 1 }
  }

  [0, 0, 0, 0, 1, 2, 4][rng.below(7)]
}

fn live_a_night(edit home: Roost, edit rng: Rng) {
  var hunts: Hunts = [none; bat_count]
  for bat in home.living() {
    roll: List<Face> = [draw_catch(edit rng, bat, home.past.size)]
    hunts[bat] = Hunt { ground: :forest, patch: rng.below(3), roll }
  }

  home.come_home(hunts)
  if home.body(you).is_alive() and rng.chance(0.3) { home.beg(you) }
  for _ in 0..rng.below(4) {
    to = bats.others[rng.below(7)]
    if home.larder.can_pass(you, to) { home.give(you, to) }
  }

  home.share()
  home.sleep(Appetite.all[rng.below(2)])
}

fn at_every_dawn(check: fn(Roost)) {
  for seed in 0..600 {
    var rng = random.new(seed)
    var natures = [Nature.scrounger; bat_count]
    natures[darling] = :softhearted
    var home = Roost(natures, bats.all.map(bat => (darling, bat)))
    for _ in 0..10 {
      live_a_night(edit home, edit rng)
      check(home)
    }
  }
}

fn nights_spared(nights: [Night], bat: Bat) -> Int {
  threads = web.weave(nights, :wide, you).threads.filter(it => it.to == bat)
  threads.sum(thread => thread.beads.count(it => it.upshot.mattered))
}

test "the web never says that a bat was spared a night on which it went hungry" {
  set_time_limit(120s)
  var fed_in_vain = 0
  at_every_dawn(home => {
    last = home.past.size - 1
    for bat in bats.all.filter(it => home.body(it).empty_nights > 0) {
      expect nights_spared(home.past, bat) == nights_spared(home.past[..last], bat)
      fed_in_vain += home.past[last].gifts.count(it => it.to == bat)
    }
  })

  expect fed_in_vain >= 5
}

// The night of a gift, and its place among that night's gifts.
type Label = (Int, Int)

// This model labels each portion that's given, and follows it until it's eaten or spoiled. A bat's
// portions stand in line: its own, which have no label, and then its gifts, oldest first. It eats
// from the front, stores the next in line, and gives from the back.
type Pantry {
  lines: [List<Label?>; bat_count] = [List<Label?>(); bat_count],
  hunger: [Int; bat_count] = [0; bat_count],
  lived_on: Map<Label, Upshot> = Map(),
  outlasted_a_feast: Set<Label> = Set(),
  // These count the rarer fates, so that a test can tell that it has met them.
  from_store: Int = 0,
  from_store_after_a_feast: Int = 0,
  from_store_as_a_second_portion: Int = 0,
}

fn Pantry.follow_last_night(edit self, home: Roost) {
  number = home.past.size - 1
  for bat in bats.all {
    for _ in 0..(home.past[number].hunts[bat]?.portions() else 0) { @lines[bat].insert(0, none) }
  }

  for at, gift in home.past[number].gifts {
    expect @lines[gift.from].pop() is not none
    @lines[gift.to].push((number, at))
  }

  for bat in bats.all {
    (line, own) = (replace(edit @lines[bat], []), home.body(bat))
    if line.first() is some(some(label)) {
      @lived_on[label] = if @hunger[bat] == 2 { :saved_life } else { :spared_night }
      @from_store += Int(label.0 < number)
      @from_store_after_a_feast += Int(@outlasted_a_feast.has(label))
    }

    if own.has_feasted and line[1] is some(label) {
      @from_store_as_a_second_portion += Int(label.0 < number)
    }

    if line.get(if own.has_feasted { 2 } else { 1 }) is some(next) {
      @lines[bat].push(next)
      if own.has_feasted and next is some(label) { _ = @outlasted_a_feast.add(label) }
    }

    @hunger[bat] = own.empty_nights
    expect @lines[bat].size == own.food
  }
}

fn Pantry.check_ending(self, nights: [Night]) {
  var beads = Map<(Bat, Bat), List<Upshot>>(), rescues = List<Rescue>()
  for number, record in nights {
    for at, gift in record.gifts {
      upshot = @lived_on.get((number, at)) else :no_difference
      beads.get_or_insert((gift.from, gift.to), []).push(upshot)
      if gift.to == you and @lived_on.has((number, at)) {
        rescues.push(Rescue { night: number, giver: gift.from, saved_life: upshot == :saved_life })
      }
    }
  }

  threads = web.weave(nights, :wide, you).threads
  expect Map.of(threads, it => ((it.from, it.to), it.beads.map(bead => bead.upshot))) == beads
  expect recap.rescues(nights) == rescues
}

test "a gift spared a night just if it was the first portion that a bat ate at some supper" {
  set_time_limit(120s)
  var pantry = Pantry {}, from_store = 0
  at_every_dawn(home => {
    if home.past.size == 1 { from_store += replace(edit pantry, Pantry {}).from_store }
    pantry.follow_last_night(home)
    pantry.check_ending(home.past)
  })

  expect from_store >= 200
}

test "the ending of a real season credits just the gifts that were lived on" {
  set_time_limit(120s)
  for seed in 0..600 {
    var game = Season(seed), pantry = Pantry {}, rng = random.new(-seed)
    while game.phase != :over {
      game.play(:hunt(if rng.chance(0.8) { :pasture } else { :forest }))
      while game.phase == :sharing { game.play(next_move(game, Style.all[seed % 4])) }
      feasts = game.allows(:sup(:feast)) and rng.chance(0.5)
      game.play(:sup(if feasts { :feast } else { :modest }))
      pantry.follow_last_night(game.roost)
    }

    pantry.check_ending(game.roost.past)
  }
}

test "the ending credits a loan or a repayment as it does any other gift" {
  set_time_limit(120s)
  for seed in 0..600 {
    var game = Season(seed), pantry = Pantry {}
    for move in play_borrower(seed).moves {
      game.play(move)
      if move is :sup(_) { pantry.follow_last_night(game.roost) }
    }

    pantry.check_ending(game.roost.past)
  }
}

test "if you feast whenever you can, the ending still credits just the gifts that were lived on" {
  set_time_limit(120s)
  var outlasted = 0, feasted_on = 0
  for seed in least_new_seed..least_new_seed + 1000 {
    var game = Season(seed), pantry = Pantry {}
    for move in play_feaster(seed).moves {
      game.play(move)
      if move is :sup(_) { pantry.follow_last_night(game.roost) }
    }

    pantry.check_ending(game.roost.past)
    outlasted += pantry.from_store_after_a_feast
    feasted_on += pantry.from_store_as_a_second_portion
  }

  expect outlasted >= 100 and feasted_on >= 20
}
