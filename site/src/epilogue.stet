// What the ending says. The season is over, so this may tell what you couldn't have known.
import ./cast
import ./rules/bats { Bat, you }
import ./rules/larder { Larder }
import ./rules/mind { Nature }
import ./rules/promises { Outcome }
import ./rules/recap
import ./rules/roost { Roost }
import ./rules/season { Season }

pub fn headline(now: Season) -> Text {
  if now.roost.body(you).is_alive() { return "You saw the season out" }
  "You starved on night {now.night() + 1}"
}

pub fn thanks(now: Season) -> Text {
  rescues = recap.rescues(now.roost.past)
  if rescues.is_empty() { return "No neighbor ever spared you an empty night." }

  friends = bats.others.filter(bat => rescues.any(it => it.giver == bat))
  var text =
    "{cast.names(friends)} spared you {rescues.size.with_noun("empty night", "empty nights")}."
  for rescue in rescues {
    if rescue.saved_life {
      text.add(" On night {rescue.night + 1}, {cast.name(rescue.giver)} saved your life.")
    }
  }

  text
}

pub fn account(loan: Outcome) -> Text {
  lender = cast.name(loan.promise.lender)
  fate = match loan.fate {
    :kept => "promise kept"
    :lapsed => "promise lapsed, since {lender} starved"
    :broken => "promise broken"
    :still_owed => "still owed, and due by night {loan.promise.due_night() + 1}"
  }

  "{lender}'s loan of night {loan.promise.night + 1}: {fate}."
}

pub fn hermit(now: Season) -> Text {
  fate = match recap.night_a_hermit_starves(now) {
    some(night) => "starved on night {night + 1}"
    none => "lived through night {now.night() + 1}"
  }

  "A hermit who hunted where you did, with your luck, would have {fate}."
}

pub fn epitaph(home: Roost, bat: Bat) -> Text {
  nature = home.minds[bat].nature.name
  if home.body(bat).is_alive() { nature } else { "{nature}, starved" }
}

pub table meaning(nature: Nature) -> Str {
  :softhearted => "The quickest to feed a beggar."
  :fair        => "Neither quick nor slow to feed a beggar."
  :gambler     => "Rolls the risky dice unless it went hungry last night."
  :wary        => "Never rolls the risky dice, and is a little slow to feed a beggar."
  :scrounger   => "May beg with food in hand, and is the slowest to feed a beggar."
}

pub fn ledger(larder: Larder) -> Text {
  stored = larder.bodies.sum(it => Int(it.food))
  "The roost caught {larder.caught} portions: {larder.eaten} eaten, "
    + "{larder.spoiled} spoiled and {stored} still in store."
}
