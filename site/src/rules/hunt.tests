test "a bat sees only those in its own patch of its own ground" {
  var hunts: Hunts = [none; bat_count]
  hunts[0] = Hunt { ground: :pasture, patch: 1, roll: [1, 0, 1] }
  hunts[1] = Hunt { ground: :pasture, patch: 1, roll: [0, 0] }
  hunts[2] = Hunt { ground: :pasture, patch: 0, roll: [1] }
  hunts[3] = Hunt { ground: :forest, patch: 1, roll: [3] }
  expect sightings(hunts, 1) == [2, 0, none, none, none, none, none, none]
  expect sightings(hunts, 7).all(seen => seen is none)
}

fn everyone_in(ground: Ground, weather: Weather, seed: Int) -> Hunts {
  var hunts: Hunts = [none; bat_count]
  for bat in 0..bat_count {
    hunts[bat] = fly(Luck { seed, night: 1, bat }, ground, weather, 3)
  }

  hunts
}

test "fog hides everyone, and moonlight nobody" (seed: Int, ground: Ground, a: Bat, b: Bat) {
  expect saw(everyone_in(ground, :fog, seed), a, b) == (a == b)
  expect saw(everyone_in(ground, :moonlit, seed), a, b)
}

test "the dice find food as often as the odds say" {
  ground = each(Ground.all)
  weather = each(Weather.all)
  var lucky = 0
  for seed in 0..2000 {
    if fly(Luck { seed, night: 4, bat: 2 }, ground, weather, 3).portions() > 0 { lucky += 1 }
  }

  promised = dice.percent_chance_of_food(ground, weather, dice.count(3, weather))
  expect (lucky / 20 - promised).abs() <= 3
}
