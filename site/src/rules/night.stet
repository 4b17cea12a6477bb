// The true record of one night. No bat's choices read it.
import ./bats { Bat, bat_count }
import ./body { Appetite, Body }
import ./hunt { Hunts }

pub data Plea { bat: Bat, is_honest: Bool }

// What a gift meant to the bat that got it, at the moment that it was given. Its giver can only
// guess that. What came of it in the end is a recap.Upshot.
pub type Worth = extra | supper | life

pub data Gift { from: Bat, to: Bat, worth: Worth }

pub fn worth_to(receiver: Body) -> Worth {
  claim (result == :extra) == (receiver.food > 0)
  claim (result == :life) == (receiver.food == 0 and receiver.empty_nights == 2)

  if receiver.food > 0 { return :extra }
  if receiver.condition() == :starving { :life } else { :supper }
}

pub data Night {
  hunts: Hunts = [none; bat_count],
  pleas: List<Plea> = [],
  gifts: List<Gift> = [],
  deaths: List<Bat> = [],
  // These are the bats that ate two portions, and those that kept one for the next night.
  feasters: List<Bat> = [],
  storers: List<Bat> = [],
  // This is how you came to supper, once all the gifts were made, and how you chose to eat.
  your_body: Body = Body {},
  your_appetite: Appetite = :modest,
}

// The portions that a bat has been given, less those that it has given away.
pub spec fn net_gain(gifts: [Gift], bat: Bat) -> Int {
  gifts.count(gift => gift.to == bat) - gifts.count(gift => gift.from == bat)
}

// A plea is honest if the bat came home with nothing.
pub spec fn Night.is_true_plea(self, plea: Plea, beggar: Body) -> Bool {
  beggar.is_alive() and plea.is_honest == (beggar.food == net_gain(@gifts, plea.bat))
}

// A gift's worth is settled by what its receiver held just before.
pub spec fn Night.is_true_gift(self, at: Int, receiver: Body) -> Bool {
  gift = @gifts[at]
  held = receiver.food - net_gain(@gifts, gift.to) + net_gain(@gifts[..at], gift.to)
  receiver.is_alive()
    and gift.from != gift.to
    and (gift.worth == :extra) == (held > 0)
    and (gift.worth == :life) == (held == 0 and receiver.empty_nights == 2)
}

pub spec fn Night.given_by(self, bat: Bat) -> Int { @gifts.count(gift => gift.from == bat) }

pub spec fn Night.has_plea_from(self, bat: Bat) -> Bool { @pleas.any(plea => plea.bat == bat) }

pub spec fn Night.has_gift_from(self, bat: Bat) -> Bool { @gifts.any(gift => gift.from == bat) }

pub spec fn Night.has_gift(self, from: Bat, to: Bat) -> Bool {
  @gifts.any(gift => gift.from == from and gift.to == to)
}

pub spec fn Night.has_gift_to(self, bat: Bat) -> Bool { @gifts.any(gift => gift.to == bat) }
