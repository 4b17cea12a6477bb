test "the odds match those worked out by hand" {
  expect percent_chance_of_food(:pasture, :cloudy, 3) == 70  // 19 in 27
  expect percent_chance_of_food(:pasture, :balmy, 3) == 88   // 7 in 8
  expect percent_chance_of_food(:forest, :fog, 3) == 42      // 91 in 216
  expect percent_chance_of_food(:forest, :storm, 1) == 17
}

test "only a storm takes a die" {
  expect Weather.all.map(weather => count(3, weather)) == [3, 3, 3, 3, 2]
  expect count(1, :storm) == 1
}

test "the odds match a count of every way that the dice can fall" {
  (ground, weather) = (each(Ground.all), each(Weather.all))
  var totals: List<Int> = [0]
  for dice in 1..=most_dice {
    totals = totals.flat_map(total => faces(ground, weather).map(face => total + face))
    percent = 100.0 * F64(totals.count(total => total > 0)) / F64(totals.size)
    expect F64(percent_chance_of_food(ground, weather, dice)) == percent.round()
  }
}
