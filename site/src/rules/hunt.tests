test "a bat sees only those in its own patch of its own ground" {
  var hunts: Hunts = [none; bat_count]
  hunts[0] = Hunt { ground: :pasture, patch: 1, roll: [1, 0, 1] }
  hunts[1] = Hunt { ground: :pasture, patch: 1, roll: [0, 0] }
  hunts[2] = Hunt { ground: :pasture, patch: 0, roll: [1] }
  hunts[3] = Hunt { ground: :forest, patch: 1, roll: [3] }
  expect sightings(hunts, 1) == [2, 0, none, none, none, none, none, none]
  expect sightings(hunts, 7).all(seen => seen is none)
}

fn everyone_in(ground: Ground, weather: Weather, seed: Int) -> Hunts {
  var hunts: Hunts = [none; bat_count]
  for bat in 0..bat_count {
    hunts[bat] = fly(Luck { seed, night: 1, bat }, ground, weather, 3)
  }

  hunts
}

test "fog hides everyone, and moonlight nobody" (seed: Int, ground: Ground, a: Bat, b: Bat) {
  expect saw(everyone_in(ground, :fog, seed), a, b) == (a == b)
  expect saw(everyone_in(ground, :moonlit, seed), a, b)
}

test "the dice find food as often as the odds say" {
  ground = each(Ground.all)
  weather = each(Weather.all)
  var lucky = 0
  for seed in 0..2000 {
    if fly(Luck { seed, night: 4, bat: 2 }, ground, weather, 3).portions() > 0 { lucky += 1 }
  }

  promised = dice.percent_chance_of_food(ground, weather, dice.count(3, weather))
  expect (lucky / 20 - promised).abs() <= 3
}

// Whether something happened as often as it should in 3,000 tries, to within 3 in 100.
fn happens(times: Int, out_of: Int, did_happen: fn(Int) -> Bool) -> Bool {
  (List.filled_by(3000, seed => did_happen(seed)).count(it => it) - 3000 * times / out_of).abs()
    <= 90
}

test "every die shows each of its faces equally often" {
  (die, (face, sides)) = (each(0..4), each((0, 4), (2, 1), (4, 1)))
  expect happens(sides, 6, seed => {
    fly(Luck { seed, night: 0, bat: 0 }, :forest, :balmy, 4).roll[die] == face
  })
}

test "two bats meet on half their nights in the pasture, and a quarter in the forest" {
  (ground, patches) = each((Ground.pasture, 2), (Ground.forest, 4))
  weather = each(Weather.balmy, :cloudy, :storm)
  expect happens(1, patches, seed => saw(everyone_in(ground, weather, seed), 0, 5))
}

test "no two bats or nights share their luck" {
  var histories = Set<List<Face>>()
  for night in 0..18 {
    for bat in 0..bat_count {
      hunts = List.filled_by(12, seed => fly(Luck { seed, night, bat }, :pasture, :balmy, 4))
      _ = histories.add(hunts.flat_map(it => it.roll))
    }
  }

  expect histories.size == 18 * 8
}

// A patch that depended on the roll would give the roll away. Saved games rely on this order too.
test "a hunt is four throws and then a patch, even on the rarest rolls" {
  var best_catch = 0
  for seed in 0..200_000 {
    (ground, weather) = (Ground.all[seed % 2], Weather.all[seed % 5])
    luck = Luck { seed, night: seed / 10 % 18, bat: seed / 180 % 8 }
    var rng = random.stream(seed, 8 * luck.night + luck.bat)
    throws = List.filled_by(4, _ => dice.faces(ground, weather)[rng.below(6)])
    patch = match weather {
      :fog => luck.bat
      :moonlit => 0
      else => rng.below(if ground == :pasture { 2 } else { 4 })
    }

    strength = DiceCount(rng.between(1, 4))
    flown = fly(luck, ground, weather, strength)
    expect flown == Hunt { ground, patch, roll: throws[..dice.count(strength, weather)] }
    best_catch = max(best_catch, flown.portions())
  }

  expect best_catch == 16
}
