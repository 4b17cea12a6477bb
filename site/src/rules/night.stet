// The true record of one night. No bat's choices read it.
import ./bats { Bat, bat_count }
import ./body { Body }
import ./hunt { Hunts }

pub data Plea { bat: Bat, is_honest: Bool }

// What a gift meant to the bat that got it, which its giver can only guess.
pub type Worth = extra | supper | life

pub data Gift { from: Bat, to: Bat, worth: Worth }

pub fn worth_to(receiver: Body) -> Worth {
  if receiver.food > 0 { return :extra }
  if receiver.condition() == :starving { :life } else { :supper }
}

pub data Night {
  hunts: Hunts = [none; bat_count],
  pleas: List<Plea> = [],
  gifts: List<Gift> = [],
  deaths: List<Bat> = [],
}
