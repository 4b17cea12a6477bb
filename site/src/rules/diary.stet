// What the record has to say about your own nights. This is only for the proofs.
import ./bats { you }
import ./body { Body, has_gained }
import ./dice { Weather }
import ./hunt { Luck }
import ./night { Night, net_gain }

// How the last of these nights' suppers left you.
pub spec fn waking_body(nights: [Night]) -> Body {
  record = nights.last() else return Body {}
  own = record.your_body
  has_feasted = record.your_appetite == :feast and own.food >= 2
  Body {
    food: if own.food > 1 + Int(has_feasted) { 1 } else { 0 },
    empty_nights: if own.food == 0 { min(own.empty_nights + 1, 3) } else { 0 },
    has_feasted,
  }
}

// You rolled the dice that you woke with the strength for, and only they and gifts changed your
// food.
pub spec fn is_true_night(
  seed: Int,
  forecast: [Weather],
  earlier: [Night],
  record: Night,
  own: Body,
) -> Bool {
  flown = record.hunts[you] else return false
  weather = forecast.get(earlier.size) else return false
  (dusk, luck) = (waking_body(earlier), Luck { seed, night: earlier.size, bat: you })
  dusk.is_alive()
    and flown == hunt.fly(luck, flown.ground, weather, dusk.condition().strength)
    and has_gained(own, dusk, hunt.rolled(flown) + net_gain(record.gifts, you))
}

pub spec fn is_true(seed: Int, forecast: [Weather], nights: [Night]) -> Bool {
  every number, record in nights {
    is_true_night(seed, forecast, nights[..number], record, record.your_body)
      and record.deaths.has(you) != waking_body(nights[..number + 1]).is_alive()
  }
}
