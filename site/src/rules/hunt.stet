// One night's hunting: what each bat rolls, and who is near enough to see it.
import random
import ./bats { Bat, bat_count }
import ./dice { DiceCount, Face, Ground, Weather }

// A ground is split into patches, and the bats that land in one patch watch each other feed.
pub data Hunt { ground: Ground, patch: Int, roll: List<Face> }

// A bat that has died has no hunt.
pub type Hunts = [Hunt?; bat_count]

// What one bat knows of each bat's catch. It's none for a bat that it didn't see.
pub type Sightings = [Size?; bat_count]

pub fn Hunt.portions(self) -> Size {
  claim result == rolled(self)

  @roll.sum(face => Int(face))
}

// The drops that show on a bat's dice.
pub spec fn rolled(own: Hunt?) -> Int {
  if own is some(flown) { flown.roll.sum(face => Int(face)) } else { 0 }
}

// Fog has no patches to share, since everyone hunts alone in it.
pub table patch_count(ground: Ground, weather: Weather) -> Int? {
  _        | :fog     => none
  _        | :moonlit => 1
  :pasture | _        => 2
  :forest  | _        => 4
}

// Each bat has its own luck for each night, so that nobody's choices change anyone else's dice.
pub data Luck { seed: Int, night: Int, bat: Bat }

pub fn fly(luck: Luck, ground: Ground, weather: Weather, strength: DiceCount) -> Hunt {
  claim result.ground == ground and result.roll.size == dice.count(strength, weather)
  claim every face in result.roll { dice.faces(ground, weather).has(face) }
  claim if weather == :fog { result.patch == luck.bat }
  claim if weather == :moonlit { result.patch == 0 }

  var rng = random.stream(luck.seed, luck.night * bat_count + luck.bat)
  faces = dice.faces(ground, weather)
  var roll = List.filled_by(dice.most_dice, _ => faces[rng.below(6)])
  roll.truncate(dice.count(strength, weather))
  patch = if patch_count(ground, weather) is some(patches) { rng.below(patches) } else { luck.bat }
  Hunt { ground, patch, roll }
}

pub fn saw(hunts: Hunts, watcher: Bat, hunter: Bat) -> Bool {
  own = hunts[watcher] else return false
  other = hunts[hunter] else return false
  own.ground == other.ground and own.patch == other.patch
}

// This is the only way that a roll reaches a bat's mind.
pub fn sightings(hunts: Hunts, watcher: Bat) -> Sightings {
  claim every hunter: Bat {
    result[hunter] == if saw(hunts, watcher, hunter) { hunts[hunter]?.portions() } else { none }
  }

  var seen: Sightings = [none; bat_count]
  for hunter in 0..bat_count {
    if saw(hunts, watcher, hunter) { seen[hunter] = hunts[hunter]?.portions() }
  }

  seen
}

// You always know who your witnesses are, since you saw them too.
pub proof fn seeing_is_mutual(hunts: Hunts, a: Bat, b: Bat) {
  claim saw(hunts, a, b) == saw(hunts, b, a)
}

// Whatever a bat rolled, one that hunted somewhere else comes home knowing just the same.
pub proof fn a_roll_is_secret(hunts: Hunts, rerolled: Hunts, hunter: Bat, watcher: Bat) {
  require every other: Bat { other == hunter or rerolled[other] == hunts[other] }
  require rerolled[hunter]?.ground == hunts[hunter]?.ground
  require rerolled[hunter]?.patch == hunts[hunter]?.patch
  require hunts[watcher]?.ground != hunts[hunter]?.ground
    or hunts[watcher]?.patch != hunts[hunter]?.patch
  claim every bat: Bat {
    sightings(rerolled, watcher)[bat] == sightings(hunts, watcher)[bat]
  }
}
