// The eight bats together. This carries out their choices, and tells each mind what it could see.
// Loans and their promises are in lending.stet.
must only panic explicitly

import ./bats { Bat, bat_count, you }
import ./body { Appetite, Body, has_gained, has_supped }
import ./hunt { Hunts }
import ./larder { Larder, food_held }
import ./memory
import ./mind { Mind, Nature, Offer, choose_appetite }
import ./night { Gift, Night, Plea, net_gain }
import ./promises { Fate, LoanAnswer, Outcome, Promise, Request }

part lending, proofs/roost

pub type Roost {
  pub readonly larder: Larder,
  pub readonly minds: [Mind; bat_count],
  pub readonly tonight: Night = Night {},
  pub readonly past: List<Night> = [],
  // This is the promise that's open. There's no room for a second.
  pub readonly promise: Promise? = none,
  pub readonly outcomes: List<Outcome> = [],
}
  claim @tonight.deaths.is_empty() and @tonight.storers.is_empty()
  claim every bat: Bat { @minds[bat].me == bat }
  // Each bat remembers all that it has seen this season, and nothing else.
  claim every watcher: Bat { memory.remembers(@minds[watcher], @past, @tonight) }
  claim every watcher: Bat { memory.remembers_promises(@minds[watcher], @outcomes) }
  // Only the living beg, give or are fed, and the record tells the truth about each plea and gift.
  claim every plea in @tonight.pleas { @tonight.is_true_plea(plea, @larder.bodies[plea.bat]) }
  claim every at, gift in @tonight.gifts {
    @larder.bodies[gift.from].is_alive() and @tonight.is_true_gift(at, @larder.bodies[gift.to])
  }
  // You're only ever blamed for a promise after three whole nights of giving its lender nothing, or
  // four if it got more time.
  claim every ended in @outcomes { ended.fate != :broken or was_neglected(ended.promise, @past) }
  claim if @promise is some(open) { is_unpaid(open, @past, @tonight) }
  // Everyone knows who has died.
  claim every watcher: Bat {
    every other: Bat {
      @minds[watcher].about[other].is_gone != @larder.bodies[other].is_alive()
    }
  }
  claim every method {
    every bat: Bat { memory.began_alike(@minds[bat], (old @minds)[bat]) }
  }

// Take any two seasons, at any moment. If a bat saw the same hunts, pleas, gifts and deaths in
// both, and the same promises end, its whole mind is the same in both, whatever was rolled out of
// its sight.
pub proof fn unseen_rolls_leave_no_trace(one: Roost, another: Roost, watcher: Bat) {
  require memory.began_alike(one.minds[watcher], another.minds[watcher])
  require memory.all_look_alike(one.past, another.past, watcher)
  require memory.look_alike(one.tonight, another.tonight, watcher)
  require every bat: Bat { one.body(bat).is_alive() == another.body(bat).is_alive() }
  require one.outcomes == another.outcomes
  claim one.minds[watcher] == another.minds[watcher]

  (own, twin) = (one.minds[watcher], another.minds[watcher])
  prove every other: Bat { own.about[other] == twin.about[other] } by {
    memory.same_dealings(own, one.past, one.tonight, twin, another.past, another.tonight, other)
  }
}

pub fn Roost.new(natures: [Nature], old_friends: [(Bat, Bat)]) -> Roost {
  require natures.size == bat_count
  claim result.past.is_empty() and result.tonight == Night {}
  claim result.promise is none and result.outcomes.is_empty()
  claim every bat: Bat { result.body(bat) == Body {} }

  var minds = [Mind { me: you, nature: :fair }; bat_count]
  for me in 0..bat_count { minds[me] = Mind { me, nature: natures[me] } }

  for a in bats.others {
    for b in bats.others { minds[a].about[b].bond = :familiar }
  }

  for (a, b) in old_friends {
    minds[a].about[b].bond = :old_friend
    minds[b].about[a].bond = :old_friend
  }

  Roost { larder: Larder(), minds }
}

pub fn Roost.body(self, bat: Bat) -> Body { @larder.bodies[bat] }

pub fn Roost.living(self) -> List<Bat> { bats.all.filter(bat => @body(bat).is_alive()) }

pub fn Roost.neighbors(self) -> List<Bat> { @living().filter(bat => bat != you) }

// A neighbor's plea comes from its own mind and body alone.
spec fn Roost.wants_to_beg(self, bat: Bat) -> Bool {
  opaque
  bat != you and @body(bat).is_alive() and @minds[bat].will_beg(@larder.bodies[bat])
}

pub spec fn Roost.has_heard_each_plea(self) -> Bool {
  every bat: Bat { @tonight.has_plea_from(bat) == @wants_to_beg(bat) }
}

spec fn Roost.are_all_alive(self, hunts: Hunts) -> Bool {
  every bat: Bat { hunts[bat] is none or @body(bat).is_alive() }
}

pub fn Roost.come_home(edit self, hunts: Hunts) {
  proved require @tonight == Night {} and @are_all_alive(hunts)

  // Each bat is credited with just what it rolled.
  claim every bat: Bat {
    has_gained(@body(bat), (old self).body(bat), hunt.rolled(hunts[bat]))
  }

  claim @tonight.hunts == hunts and @tonight.gifts.is_empty() and @past == old @past
  claim @has_heard_each_plea() and @has_same_promises(old self)

  @land(hunts)
  for bat in 0..bat_count {
    invariant every other: Bat {
      @tonight.has_plea_from(other) == (other < bat and @wants_to_beg(other))
    }

    if bat != you and @body(bat).is_alive() and @minds[bat].will_beg(@body(bat)) { @beg(bat) }
  }
}

fn Roost.land(edit self, hunts: Hunts) {
  proved require @tonight == Night {} and @are_all_alive(hunts)
  claim every bat: Bat {
    has_gained(@body(bat), (old self).body(bat), hunt.rolled(hunts[bat]))
  }

  claim @tonight == Night { hunts } and @past == old @past and @has_same_promises(old self)

  @tonight = Night { hunts }
  for bat in 0..bat_count {
    invariant every other: Bat {
      catch_so_far = if other < bat { hunt.rolled(hunts[other]) } else { 0 }
      has_gained(@larder.bodies[other], (old self).body(other), catch_so_far)
    }

    if hunts[bat] is some(own) { @larder.add_catch(bat, own.portions()) }
  }

  for edit watcher in @minds { watcher.notice_catches(hunt.sightings(hunts, watcher.me)) }
  prove every watcher: Bat { memory.remembers(@minds[watcher], @past, @tonight) } by {
    memory.after_hunt(@minds[watcher], (old @minds)[watcher], @past, @tonight)
  }
}

// Each bat's food has changed by just the gifts that were added to the record.
pub spec fn Roost.has_only_shared(self, before: Roost) -> Bool {
  @past == before.past
    and @tonight.hunts == before.tonight.hunts
    and before.tonight.gifts.is_prefix_of(@tonight.gifts)
    and every bat: Bat {
      has_gained(
        @body(bat),
        before.body(bat),
        net_gain(@tonight.gifts, bat) - net_gain(before.tonight.gifts, bat),
      )
    }
}

pub fn Roost.beg(edit self, bat: Bat) {
  // Pleas come before gifts, so nobody begs after giving.
  proved require @tonight.gifts.is_empty() and @body(bat).is_alive()
  claim every other: Bat { @wants_to_beg(other) == (old self).wants_to_beg(other) }
  claim @tonight.pleas == old @tonight.pleas + [Plea { bat, is_honest: @body(bat).food == 0 }]
  claim @tonight.gifts == old @tonight.gifts and @has_only_shared(old self)
  claim @has_same_promises(old self)

  plea = Plea { bat, is_honest: @body(bat).food == 0 }
  @tonight.pleas.push(plea)
  for edit listener in @minds { listener.notice_plea(bat) }
  prove every watcher: Bat { memory.remembers(@minds[watcher], @past, @tonight) } by {
    memory.after_plea(@minds[watcher], (old @minds)[watcher], @past, old @tonight, @tonight, plea)
  }

  prove every other: Bat { @wants_to_beg(other) == (old self).wants_to_beg(other) } by {
    pleas_dont_spread(@minds[other], (old @minds)[other], bat, @body(other))
  }
}

// A neighbor's offer comes from its own mind and body alone.
spec fn Roost.offer_of(self, giver: Bat) -> Offer? {
  if giver == you { none } else { @minds[giver].choose_gift(@larder.bodies[giver]) }
}

// The most eager offer goes first, and a tie goes to the bat with the lower number.
spec fn Roost.is_next_gift(self, giver: Bat, to: Bat) -> Bool {
  offer = @offer_of(giver) else return false
  offer.to == to and every other: Bat {
    if @offer_of(other) is some(rival) {
      rival.eagerness < offer.eagerness or (rival.eagerness == offer.eagerness and giver <= other)
    }
  }
}

pub spec fn Roost.has_no_offers(self) -> Bool {
  every giver: Bat { @offer_of(giver) is none }
}

// One portion has changed hands, and is on record as a gift.
pub spec fn Roost.has_handed_over(self, before: Roost, from: Bat, to: Bat) -> Bool {
  worth = night.worth_to(before.body(to))
  @tonight.gifts == before.tonight.gifts + [Gift { from, to, worth }]
    and @tonight.pleas == before.tonight.pleas
    and @has_only_shared(before)
}

pub fn Roost.give(edit self, from: Bat, to: Bat) {
  proved require @larder.can_pass(from, to)

  // No caller can make a neighbor give what it didn't offer.
  proved require from == you or @is_next_gift(from, to)
  claim @has_handed_over(old self, from, to)
  claim if from == you { @has_kept_any_promise(old self, to) } else { @has_same_promises(old self) }

  if from == you { @keep_any_promise(to) }
  @hand_over(from, to)
}

fn Roost.hand_over(edit self, from: Bat, to: Bat) {
  proved require @larder.can_pass(from, to)
  proved require from == you
    or @is_next_gift(from, to)
    or (to == you and @loan_answer_of(from) == :lends)
  proved require from != you or @promise?.lender != to
  claim @has_handed_over(old self, from, to) and @has_same_promises(old self)

  gift = Gift { from, to, worth: night.worth_to(@body(to)) }
  @tonight.gifts.push(gift)
  @larder.pass(from, to)
  for edit onlooker in @minds { onlooker.notice_gift(from, to) }
  prove every watcher: Bat { memory.remembers(@minds[watcher], @past, @tonight) } by {
    memory.after_gift(@minds[watcher], (old @minds)[watcher], @past, old @tonight, @tonight, gift)
  }
}

// The neighbors make their gifts, the most eager first.
pub fn Roost.share(edit self) {
  claim food_held(@larder.bodies) == food_held(old @larder.bodies)
  claim @tonight.pleas == old @tonight.pleas and @has_only_shared(old self)

  claim @has_same_promises(old self)

  // No offer is dropped.
  claim @has_no_offers()

  // Nothing is taken from you, and no hungry bat is left without the supper that it had.
  claim @body(you).food >= old @body(you).food
  claim @tonight.given_by(you) == old @tonight.given_by(you)
  claim every bat: Bat {
    if @body(bat).empty_nights > 0 and (old self).body(bat).food > 0 { @body(bat).food > 0 }
  }

  // They feed nobody twice, so there can't be more gifts than bats.
  for made in 0..bat_count {
    invariant fed_count(@tonight) >= made

    (giver, offer) = @most_eager_offer() else break
    proof offers_go_to_the_unfed(self, giver)
    spec earlier = @tonight
    @give(giver, offer.to)
    proof one_more_is_fed(@tonight, earlier, @tonight.gifts[earlier.gifts.size])
  }

  prove every giver: Bat { @offer_of(giver) is none } by { offers_go_to_the_unfed(self, giver) }
}

fn Roost.most_eager_offer(self) -> (Bat, Offer)? {
  claim if result is some((giver, offer)) {
    giver != you and @minds[giver].choose_gift(@body(giver)) == offer
  }

  claim if result is some((giver, offer)) {
    @is_next_gift(giver, offer.to)
  } else {
    @has_no_offers()
  }

  var best: (Bat, Offer)? = none
  for giver in 0..bat_count {
    if giver == you { continue }
    offer = @minds[giver].choose_gift(@body(giver)) else continue
    if best is some((_, rival)) and rival.eagerness >= offer.eagerness { continue }
    best = (giver, offer)
  }

  best
}

// Each living bat has had one supper, and the dead are as they were.
spec fn all_have_supped(
  now: Larder,
  before: Larder,
  your_appetite: Appetite,
  deaths: [Bat],
) -> Bool {
  every bat: Bat {
    (own, after) = (before.bodies[bat], now.bodies[bat])
    appetite = if bat == you { your_appetite } else { choose_appetite(own) }
    deaths.has(bat) == (own.food == 0 and own.empty_nights == 2)
      and if own.is_alive() { has_supped(after, own, appetite) } else { after == own }
  }
}

// The night goes on record just as it happened.
pub spec fn Roost.has_slept(self, before: Roost, your_appetite: Appetite) -> Bool {
  record = @past.last() else return false
  (deaths, feasters, storers) = (record.deaths, record.feasters, record.storers)
  your_body = before.body(you)
  ended = Night { ..before.tonight, deaths, feasters, storers, your_body, your_appetite }
  @tonight == Night {}
    and @past == before.past + [ended]
    and all_have_supped(@larder, before.larder, your_appetite, deaths)
    and every bat: Bat { feasters.has(bat) == @body(bat).has_feasted }
    and every bat: Bat { storers.has(bat) == (@body(bat).food > 0) }
}

pub fn Roost.sleep(edit self, your_appetite: Appetite) {
  claim @has_slept(old self, your_appetite) and @has_judged_promise(old self)

  @end_night(your_appetite)
  @judge_promise()
}

fn Roost.end_night(edit self, your_appetite: Appetite) {
  claim @has_slept(old self, your_appetite) and @has_same_promises(old self)

  @tonight.your_body = @body(you)
  @tonight.your_appetite = your_appetite
  @tonight.deaths = serve_supper(edit @larder, your_appetite)
  @tonight.feasters = bats.all.filter(bat => @larder.bodies[bat].has_feasted)
  @tonight.storers = bats.all.filter(bat => @larder.bodies[bat].food > 0)
  for edit sleeper in @minds { sleeper.sleep(@tonight.deaths) }
  prove every watcher: Bat {
    every other: Bat {
      @minds[watcher].about[other].is_gone
        == ((old @minds)[watcher].about[other].is_gone or @tonight.deaths.has(other))
    }
  }

  prove every watcher: Bat {
    memory.remembers(@minds[watcher], @past + [@tonight], Night {})
  } by {
    memory.after_sleep(@minds[watcher], (old @minds)[watcher], @past, old @tonight, @tonight)
  }

  @past.push(replace(edit @tonight, Night {}))
}

// Returns the bats that starved.
fn serve_supper(edit larder: Larder, your_appetite: Appetite) -> List<Bat> {
  claim all_have_supped(larder, old larder, your_appetite, result)
  claim every at in 1..result.size { result[at - 1] < result[at] }

  var deaths = List<Bat>()
  for bat in 0..bat_count {
    own = larder.bodies[bat]
    if not own.is_alive() { continue }
    larder.sup(bat, if bat == you { your_appetite } else { choose_appetite(own) })
    if not larder.bodies[bat].is_alive() { deaths.push(bat) }
  }

  deaths
}
