import random { Rng }
import ./dice { Face }
import ./hunt { Hunt }

// Bat 1 is your old friend.
fn new_roost() -> Roost { Roost([Nature.fair; bat_count], [(0, 1)]) }

// Everyone hunts alone except your witnesses. A bat whose catch isn't listed gets one portion.
fn hunts_of(catches: [Face], witnesses: [Bat] = []) -> Hunts {
  var hunts: Hunts = [none; bat_count]
  for bat in bats.all {
    patch = if witnesses.has(bat) { you } else { bat }
    hunts[bat] = Hunt { ground: :forest, patch, roll: [catches.get(bat) else 1] }
  }

  hunts
}

test "a friend answers your plea, and you both remember it" {
  var roost = new_roost()
  roost.come_home(hunts_of([0, 3, 3]))
  roost.beg(you)
  roost.share()
  expect roost.tonight.gifts == [Gift { from: 1, to: you, worth: :supper }]
  expect bats.all.map(bat => roost.body(bat).food) == [1, 2, 3, 1, 1, 1, 1, 1]
  expect roost.minds[you].about[1].favors == 1 and roost.minds[1].about[you].debts == 1
}

test "a lie fools your friend, and only the witness holds it against you" {
  var roost = new_roost()
  roost.come_home(hunts_of([2, 3, 3], witnesses: [2]))
  roost.beg(you)
  roost.share()
  expect roost.tonight.pleas == [Plea { bat: you, is_honest: false }]
  expect roost.tonight.gifts == [Gift { from: 1, to: you, worth: :extra }]
  roost.sleep(:modest)
  expect roost.neighbors().filter(bat => roost.minds[bat].about[you].lies > 0) == [2]
}

test "only the first portion for a beggar is a favor" {
  var roost = new_roost()
  roost.come_home(hunts_of([3, 1, 0]))
  roost.give(you, 2)
  roost.give(you, 2)
  expect roost.tonight.gifts.map(gift => gift.worth) == [:supper, :extra]
  expect roost.minds[2].about[you].favors == 1 and roost.minds[2].about[you].presents == 1
}

test "on the third empty night, a gift is the difference between life and death" {
  var roost = new_roost()
  for _ in 0..2 {
    roost.come_home(hunts_of([1, 1, 0, 0]))
    roost.sleep(:modest)
  }

  roost.come_home(hunts_of([1, 1, 0, 0]))
  roost.give(you, 2)
  roost.sleep(:modest)
  expect roost.past[2].gifts == [Gift { from: you, to: 2, worth: :life }]
  expect roost.past[2].deaths == [3] and roost.minds[5].about[3].is_gone
}

test "your roll leaves no trace in a bat that didn't see it" (
  catches: [Face; bat_count],
  other_catch: Face,
  witnesses: List<Bat>,
) {
  var changed = catches
  changed[you] = other_catch
  var one = new_roost(), another = new_roost()
  one.come_home(hunts_of(catches, witnesses: witnesses))
  another.come_home(hunts_of(changed, witnesses: witnesses))
  one.beg(you)
  another.beg(you)
  one.sleep(:modest)
  another.sleep(:modest)
  for bat in one.neighbors() {
    could_tell = witnesses.has(bat) and other_catch != catches[you]
    expect (one.minds[bat] != another.minds[bat]) == could_tell
  }
}

// These dice are streakier than the game's, so that empty nights and catches of 16 are both common.
fn draw_hunt(edit rng: Rng, patch: Int) -> Hunt {
  least = [0, 0, 3][rng.below(3)]
  roll = List.filled_by([0, 1, 4][rng.below(3)], _ => Face(rng.between(least, 4)))
  Hunt { ground: :forest, patch, roll }
}

// Both worlds get the same hunts, except for your roll on the nights when you hunt alone.
fn hunt_in_both(edit worlds: [Roost; 2], edit rng: Rng) {
  var hunts: Hunts = [none; bat_count]
  for bat in worlds[0].living() { hunts[bat] = draw_hunt(edit rng, rng.below(2)) }
  is_alone = rng.chance(0.7)
  for edit world in worlds {
    if is_alone { hunts[you] = draw_hunt(edit rng, 2) }
    world.come_home(hunts)
  }
}

// You make the same moves in both, so you give only what you could in either.
fn share_in_both(edit worlds: [Roost; 2], edit rng: Rng, borrows: Bool, asks_for_time: Bool) {
  begs = rng.chance(0.4)
  for to in rng.sample(worlds[0].neighbors(), if begs { 0 } else { 3 }) {
    if worlds.any(it => it.body(you).food == 0) { break }
    for edit world in worlds { world.give(you, to) }
  }

  for edit world in worlds {
    if begs { world.beg(you) }
    world.share()
    if borrows and bats.others.first_where(bat => world.can_ask_for_loan(bat)) is some(neighbor) {
      _ = world.ask_for_loan(neighbor)
    }

    if asks_for_time and world.can_ask_for_time() { _ = world.ask_for_time() }
  }
}

test "the neighbors live the same season, whatever you roll out of their sight" {
  (borrows, asks_for_time) = each((false, false), (true, false), (true, true))
  var gifts_while_rich = 0, nights_with_more_time = 0
  for seed in 0..200 {
    var rng = random.new(seed)
    natures = List.filled_by(bat_count, _ => Nature.all[rng.below(5)])
    var worlds = [Roost(natures, [(0, 1), (2, 3), (4, 5)]); 2]
    while worlds.all(it => it.body(you).is_alive() and it.past.size < 18) {
      hunt_in_both(edit worlds, edit rng)
      share_in_both(edit worlds, edit rng, borrows, asks_for_time)
      expect worlds[0].promise == worlds[1].promise
      nights_with_more_time += Int(worlds[0].promise?.has_more_time == true)
      gifts = worlds.map(world => world.tonight.gifts.map(gift => (gift.from, gift.to)))
      expect gifts[0] == gifts[1]
      if worlds[0].body(you).food > 12 { gifts_while_rich += gifts[0].count(it => it.1 == you) }

      for edit world in worlds { world.sleep(Appetite.all[rng.below(2)]) }

      // Your death is public, so it may tell the two worlds apart.
      if worlds[0].body(you).is_alive() != worlds[1].body(you).is_alive() { break }
      for bat in bats.others {
        expect worlds[0].minds[bat] == worlds[1].minds[bat]
        expect worlds[0].body(bat) == worlds[1].body(bat)
      }
    }
  }

  expect gifts_while_rich >= 50 and (nights_with_more_time > 0) == asks_for_time
}
