// The hunting dice, and what the weather does to them.

pub const most_dice = 4

// The pasture is hunted with the safe dice, and the forest with the risky ones.
pub type Ground = pasture | forest
pub type Weather = balmy | cloudy | moonlit | fog | storm

// A face shows how many portions it's worth.
pub type Face = Int where 0 <= it <= 4
pub type DiceCount = Int where 0 <= it <= most_dice

pub table faces(ground: Ground, weather: Weather) -> [Face; 6] {
  :pasture | :balmy => [0, 0, 0, 1, 1, 1]
  :pasture | _      => [0, 0, 0, 0, 1, 1]
  :forest  | :balmy => [0, 0, 0, 0, 2, 4]
  :forest  | _      => [0, 0, 0, 0, 0, 4]
}

fn blank_faces(ground: Ground, weather: Weather) -> Int {
  faces(ground, weather).count(face => face == 0)
}

// Neither die is simply the better one. The safe die misses less, and the risky die pays more.
claim every weather: Weather {
  blank_faces(:pasture, weather) < blank_faces(:forest, weather)
}

claim every weather: Weather {
  faces(:pasture, weather).sum() < faces(:forest, weather).sum()
}

// A balmy night gives each die one more lucky face, and no other weather changes it.
claim every ground: Ground {
  blank_faces(ground, :balmy) == blank_faces(ground, :cloudy) - 1
}

claim every ground: Ground {
  every weather: Weather {
    weather == :balmy or faces(ground, weather) == faces(ground, :cloudy)
  }
}

// A storm takes one of the dice that a bat has the strength for, but never its last.
pub fn count(strength: DiceCount, weather: Weather) -> DiceCount {
  claim (result == 0) == (strength == 0)
  claim if weather != :storm { result == strength }
  claim if weather == :storm and strength > 0 { result == max(strength - 1, 1) }

  if weather == :storm and strength > 1 { strength - 1 } else { strength }
}

// The chance that at least one die shows food, to the nearest percent.
pub fn percent_chance_of_food(ground: Ground, weather: Weather, dice: DiceCount) -> Int {
  outcomes = 6.pow(dice)
  lucky = outcomes - blank_faces(ground, weather).pow(dice)
  (100 * lucky + outcomes / 2) / outcomes
}
