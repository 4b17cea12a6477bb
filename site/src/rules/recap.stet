// Looking back on a season: who fed whom, and what it meant.
import ./bats { Bat, you }
import ./body { feast_portions }
import ./diary
import ./hunt { Luck }
import ./larder { Larder }
import ./mind { choose_appetite }
import ./night { Gift, Night, Plea }
import ./promises { Outcome }
import ./season { Season }

// What came of a gift. One that was worth a supper may have been passed on, and one that was extra
// may have been stored and lived on.
pub table Upshot | mattered: Bool {
  no_difference  | false
  spared_night   | true
  saved_life     | true
}

pub data TracedGift { from: Bat, to: Bat, upshot: Upshot }

// One night's gifts, in the order that they were given.
pub type TracedNight = List<TracedGift>

// Follows each gift to the end of these nights.
pub fn in_hindsight(nights: [Night]) -> List<TracedNight> {
  claim result.size == nights.size
  claim every number, record in nights {
    result[number].size == record.gifts.size and every at, gift in record.gifts {
      result[number][at]
        == TracedGift { from: gift.from, to: gift.to, upshot: upshot_of(nights, number, at) }
    }
  }

  List.filled_by(nights.size, number => {
    gifts = nights[number].gifts
    List.filled_by(gifts.size, at => {
      TracedGift { from: gifts[at].from, to: gifts[at].to, upshot: upshot_of(nights, number, at) }
    })
  })
}

fn upshot_of(nights: [Night], number: Size, at: Size) -> Upshot {
  require number < nights.size and at < nights[number].gifts.size
  spec given = nights[number].gifts[at]
  spec gave_later = nights[number].gifts[at + 1..].any(it => it.from == given.to)

  // A supper or a life is only taken away from a bat that went on to give, and no life is added.
  claim if given.worth == :supper and not gave_later { result == :spared_night }
  claim if given.worth == :life and not gave_later { result == :saved_life }
  claim if result == :saved_life { given.worth == :life }

  // An extra can only come to matter by way of the store, and of a later hunt that failed.
  claim if given.worth == :extra and result != :no_difference {
    nights[number].storers.has(given.to)
      and nights[number + 1..].any(it => hunt.rolled(it.hunts[given.to]) == 0)
  }

  record = nights[number]
  gift = record.gifts[at]
  if passes_on(record.gifts[at + 1..], gift.to) { return :no_difference }
  if gift.worth == :life { return :saved_life }
  if gift.worth == :supper { return :spared_night }

  // A bat eats its own food first, and then its gifts, oldest first.
  had_store = number > 0 and nights[number - 1].storers.has(gift.to)
  ahead = Int(had_store) + catch_of(record, gift.to) + balance(record.gifts[..at], gift.to)
  if not is_stored(record, gift.to, ahead) { return :no_difference }
  if lives_on_store(nights[number + 1..], gift.to) { :spared_night } else { :no_difference }
}

// Whether a bat stores the portion that has this many ahead of it, which it does with the first
// that it doesn't eat.
fn is_stored(record: Night, bat: Bat, ahead: Int) -> Bool {
  eaten = if record.feasters.has(bat) { feast_portions } else { 1 }
  ahead == eaten and record.storers.has(bat)
}

// Whether a stored gift lasts until a night on which its bat catches nothing, and so eats it first.
fn lives_on_store(later: [Night], bat: Bat) -> Bool {
  for record in later {
    if passes_on(record.gifts, bat) { return false }
    if catch_of(record, bat) == 0 { return true }

    // It's older than any other gift, so only the night's catch is ahead of it.
    if not is_stored(record, bat, catch_of(record, bat)) { return false }
  }

  false
}

// Whether a bat gives away a portion that it got before these gifts. It gives its newest one first.
fn passes_on(later: [Gift], bat: Bat) -> Bool {
  for count in 1..=later.size {
    if balance(later[..count], bat) < 0 { return true }
  }

  false
}

fn catch_of(record: Night, bat: Bat) -> Int { record.hunts[bat]?.portions() else 0 }

fn balance(gifts: [Gift], bat: Bat) -> Int {
  gifts.count(gift => gift.to == bat) - gifts.count(gift => gift.from == bat)
}

// What came of every portion that one bat gave to another, in order.
pub spec fn portions_between(nights: [TracedNight], from: Bat, to: Bat) -> [Upshot] {
  gifts = nights.last() else return []
  portions_between(nights[..nights.size - 1], from, to)
    + gifts.filter(gift => gift.from == from and gift.to == to).map(gift => gift.upshot)
}

pub fn upshots_between(nights: [TracedNight], from: Bat, to: Bat) -> List<Upshot> {
  claim result == portions_between(nights, from, to)

  nights
    .flat_map(gifts => gifts)
    .filter(gift => gift.from == from and gift.to == to)
    .map(gift => gift.upshot)
}

pub fn gift_count(nights: [Night], from: Bat, to: Bat) -> Int {
  claim result == nights.flat_map(it => it.gifts).count(gift => (gift.from, gift.to) == (from, to))

  nights.sum(it => it.gifts.count(gift => gift.from == from and gift.to == to))
}

pub fn false_pleas(nights: [Night], bat: Bat) -> Int {
  claim result == nights.count(it => it.pleas.has(Plea { bat, is_honest: false }))

  nights.count(it => it.pleas.any(plea => plea.bat == bat and not plea.is_honest))
}

// A gift without which you'd have had nothing to eat, on the night that it came or a later one.
pub data Rescue { key night: Int, giver: Bat, saved_life: Bool }

pub fn rescues(nights: [Night]) -> List<Rescue> {
  spec traced = in_hindsight(nights)

  // Each rescue names a gift that you really got that night, and what it really did for you.
  claim every rescue in result {
    upshot: Upshot = if rescue.saved_life { :saved_life } else { :spared_night }
    0 <= rescue.night < nights.size
      and traced[rescue.night].has(TracedGift { from: rescue.giver, to: you, upshot })
  }

  // No night on which you were rescued is left out, or listed twice.
  claim every number, gifts in traced {
    if gifts.any(it => it.to == you and it.upshot is :spared_night | :saved_life) {
      result.any(it => it.night == number)
    }
  }

  claim every at in 1..result.size { result[at - 1].night < result[at].night }

  var found = List<Rescue>()
  for number, gifts in in_hindsight(nights) {
    gift = gifts.first_where(it => it.to == you and it.upshot.mattered) else continue
    found.push(Rescue { night: number, giver: gift.from, saved_life: gift.upshot == :saved_life })
  }

  found
}

// How each of a finished season's promises ended, in the order that you made them.
pub fn loans(game: Season) -> List<Outcome> {
  spec ended = game.roost.outcomes
  claim ended.is_prefix_of(result)
    and result.size == ended.size + Int(game.roost.promise is not none)
  claim if game.roost.promise is some(open) {
    result[ended.size].promise == open and result[ended.size].fate == :still_owed
  }

  promise = game.roost.promise else return game.roost.outcomes
  game.roost.outcomes + [Outcome { promise, fate: :still_owed, night: game.night() }]
}

// Plays your nights again for a bat with your luck and your choice of grounds, but no neighbors.
pub fn night_a_hermit_starves(game: Season) -> Int? {
  // If no food passed to or from you all season, the hermit's fate is yours, to the night.
  spec nights = game.roost.past
  spec kept_apart = nights.all(it => not it.has_gift_to(you) and not it.has_gift_from(you))
  claim if kept_apart { result == nights.find_where(it => it.deaths.has(you)) }

  // The hermit is credited with just what it rolls, as you were.
  claim before Larder.add_catch(_, _, portions) {
    last hunt.fly returned flown and portions == hunt.rolled(flown)
  }

  var alone = Larder()
  for number, record in game.roost.past {
    invariant if kept_apart {
      alone.bodies[you] == diary.waking_body(nights[..number])
        and nights[..number].all(it => not it.deaths.has(you))
    }

    prove diary.is_true_night(game.seed, game.forecast, nights[..number], record, record.your_body)
    ground = try record.hunts[you]?.ground
    luck = Luck { seed: game.seed, night: number, bat: you }
    strength = alone.bodies[you].condition().strength
    alone.add_catch(you, hunt.fly(luck, ground, game.forecast[number], strength).portions())

    // With just as many portions as you came to supper with, it eats as you did.
    own = alone.bodies[you]
    prove if kept_apart { own == record.your_body }  // So it always does, if you kept apart.
    has_as_much = own.food == record.your_body.food
    alone.sup(you, if has_as_much { record.your_appetite } else { choose_appetite(own) })
    if not alone.bodies[you].is_alive() { return number }
  }

  none
}
