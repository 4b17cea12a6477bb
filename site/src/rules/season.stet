// A whole game. It's settled by its seed and your moves, so it can be saved as those and replayed.
must only panic explicitly

import json { Json }
import random { Rng }
import ./bats { Bat, bat_count, you }
import ./body { Appetite, has_gained }
import ./diary
import ./dice { Ground, Weather }
import ./hunt { Hunts, Luck }
import ./larder { food_held }
import ./mind { Nature }
import ./night { Gift, Night, Plea }
import ./promises { Promise, Request }
import ./roost { Roost }

pub const night_count = 18

pub type Phase = dusk | sharing | supper | over

// Sharing ends with `beg` or `settle`, and then the neighbors make their own gifts. If none
// answered your plea, you may `ask` one of them for a loan before you `sup`. If you begged on the
// night that a promise is due, you may `ask_for_time` instead.
pub type Move = hunt(Ground) | give(Bat) | beg | settle | sup(Appetite) | ask(Bat) | ask_for_time
pub Move is Json

pub type Season {
  pub readonly seed: Int,
  pub readonly forecast: List<Weather>,
  pub readonly roost: Roost,
  pub readonly phase: Phase = :dusk,
  // This is what you asked for tonight. It's kept out of the roost, which never hears a refusal.
  pub readonly request: Request? = none,
}
  // The season ends when you starve or after its last night, and at no other time.
  claim (@phase == :over) == (not @roost.body(you).is_alive() or @roost.past.size == 18)
  claim @roost.past.size <= 18 and @forecast.size == 18
  claim if @phase == :over { not @roost.past.is_empty() }
  claim if @phase == :dusk { @roost.tonight == Night {} }
  // Your gifts come before anyone else's, and by supper the neighbors have made all of theirs.
  claim if @phase == :sharing { @roost.tonight.gifts.all(gift => gift.from == you) }
  // A loan may warm the onlookers to its lender, but it comes too late for any more gifts.
  claim if @phase == :supper and @request?.answer != :loan(:lends) { @roost.has_no_offers() }
  claim @phase == :supper or @request is none
  // An open promise is to a living neighbor, and while the season lasts it's never overdue.
  claim if @roost.promise is some(open) {
    open.lender != you
      and @roost.body(open.lender).is_alive()
      and (@phase == :over or @roost.past.size <= open.night + open.term())
  }
  // A lender only answers on the night that its promise first fell due, and nothing else gives it
  // more time.
  claim if @roost.promise is some(open) and open.has_more_time {
    @request?.answer == :time(:waits) or @roost.past.size > open.night + 3
  }
  claim if @request is some(request) and request.answer is :time(answer) {
    @roost.promise is some(open)
      and open.lender == request.neighbor
      and @roost.past.size == open.night + 3
      and open.has_more_time == (answer == :waits)
  }
  // Nothing is due on a night when you ask for a loan, so a night needs room for just one request.
  claim if @request?.answer is some(:loan(_)) and @roost.promise is some(open) {
    open.night == @roost.past.size
  }
  // The record has each of your hunts and suppers, and they account for how you are now.
  claim diary.is_true(@seed, @forecast, @roost.past)
  claim if @phase is :dusk | :over {
    @roost.body(you) == diary.waking_body(@roost.past)
  } else {
    diary.is_true_night(@seed, @forecast, @roost.past, @roost.tonight, @roost.body(you))
  }

// A new season's seed is at least this. The seeds below it are dealt from the same luck as your
// first roll, and have to stay so, since they may be in saved games.
pub const least_new_seed = 1_000_000_000

pub fn Season.new(seed: Int) -> Season {
  // Each hunt has a stream of its own, and the deal takes the one after the last of them.
  var rng = random.stream(seed, if seed < least_new_seed { 0 } else { night_count * bat_count })
  forecast = draw_forecast(edit rng)
  natures = draw_natures(edit rng)
  Season { seed, forecast, roost: Roost(natures, draw_old_friends(edit rng)) }
}

// The season opens gently, which leaves time to make friends before the storms.
fn draw_forecast(edit rng: Rng) -> List<Weather> {
  var early: List<Weather> = [:balmy, :cloudy, :cloudy, :moonlit, :fog]
  var middle: List<Weather> = [:balmy, :cloudy, :cloudy, :moonlit, :fog, :storm]
  var late: List<Weather> = [:cloudy, :moonlit, :fog, :storm, :storm, :storm]
  rng.shuffle(edit early)
  rng.shuffle(edit middle)
  rng.shuffle(edit late)
  early.insert(0, :balmy)
  early + middle + late
}

// Your own nature is never consulted.
fn draw_natures(edit rng: Rng) -> List<Nature> {
  var natures: List<Nature> = [:softhearted, :fair, :fair, :fair, :gambler, :wary, :scrounger]
  rng.shuffle(edit natures)
  natures.insert(you, :fair)
  natures
}

// You're the newcomer. Each of the others already has two friends.
fn draw_old_friends(edit rng: Rng) -> List<(Bat, Bat)> {
  var ring = copy bats.others
  rng.shuffle(edit ring)
  List.filled_by(ring.size, at => (ring[at], ring[(at + 1) % ring.size]))
}

pub fn replay(seed: Int, moves: [Move]) -> Season {
  var season = Season(seed)
  for move in moves { season.play(move) }
  season
}

// This counts from 0. Once the season is over, it's the last night that was played.
pub fn Season.night(self) -> Int {
  @roost.past.size - (if @phase == :over { 1 } else { 0 })
}

pub fn Season.weather(self) -> Weather { @forecast[@night()] }

// This is none on the last night.
pub fn Season.weather_tomorrow(self) -> Weather? { @forecast.get(@night() + 1) }

pub fn Season.ground_of(self, neighbor: Bat) -> Ground {
  @roost.minds[neighbor].choose_ground(@roost.body(neighbor))
}

// The promise that's due tonight, if it's still unpaid.
pub fn Season.due_tonight(self) -> Promise? {
  promise = try @roost.promise
  if promise.due_night() == @night() { promise } else { none }
}

pub fn Season.allows(self, move: Move) -> Bool {
  // Whatever you hold, you may give it to any living neighbor, or beg if you haven't given.
  claim if move is :give(to) {
    result
      == (@phase == :sharing
        and to != you
        and @roost.body(you).food > 0
        and @roost.body(to).is_alive())
  }

  claim if move == :beg {
    result == (@phase == :sharing and not @roost.tonight.has_gift_from(you))
  }

  // If you begged in vain and owe nothing, you may ask one living neighbor who didn't beg.
  claim if move is :ask(neighbor) {
    result
      == (@phase == :supper
        and @request?.answer is not some(:loan(_))
        and @roost.promise is none
        and @roost.tonight.has_plea_from(you)
        and not @roost.tonight.has_gift_to(you)
        and neighbor != you
        and @roost.body(neighbor).is_alive()
        and not @roost.tonight.has_plea_from(neighbor))
  }

  // Once you've begged on the third night after a loan, you may ask for time, unless you have
  // already.
  claim if move == :ask_for_time {
    result
      == (@phase == :supper
        and @request?.answer is not some(:time(_))
        and @roost.tonight.has_plea_from(you)
        and @roost.promise is some(open)
        and @roost.past.size == open.night + 3)
  }

  // The game never leaves you without a move.
  claim if move is :hunt(_) { result == (@phase == :dusk) }
  claim if move == :settle { result == (@phase == :sharing) }
  claim if move is :sup(appetite) {
    result == (@phase == :supper and (appetite == :modest or @roost.body(you).food >= 2))
  }

  match move {
    :hunt(_) => @phase == :dusk
    :give(to) => @phase == :sharing and @roost.larder.can_pass(you, to)
    :beg => @phase == :sharing and @roost.tonight.gifts.is_empty()
    :settle => @phase == :sharing
    :ask(neighbor) => @phase == :supper and @request is none and @roost.can_ask_for_loan(neighbor)
    :ask_for_time => @phase == :supper and @request is none and @roost.can_ask_for_time()
    :sup(:modest) => @phase == :supper
    :sup(:feast) => @phase == :supper and @roost.body(you).food >= body.feast_portions
  }
}

// A night has one hunt, one round of sharing and one supper, in that order.
spec fn is_in_turn(before: Phase, move: Move, after: Phase) -> Bool {
  match move {
    :hunt(_) => before == :dusk and after == :sharing
    :give(_) => before == :sharing and after == :sharing
    :beg | :settle => before == :sharing and after == :supper
    :ask(_) | :ask_for_time => before == :supper and after == :supper
    :sup(_) => before == :supper and after is :dusk | :over
  }
}

// Every living bat rolls the dice that it has the strength for, on the ground that it chose.
spec fn has_hunted(now: Season, dusk: Season, your_ground: Ground, bat: Bat) -> Bool {
  own = dusk.roost.body(bat)
  flown = now.roost.tonight.hunts[bat]
  ground = if bat == you { your_ground } else { dusk.roost.minds[bat].choose_ground(own) }
  night = dusk.roost.past.size
  luck = Luck { seed: dusk.seed, night, bat }
  has_gained(now.roost.body(bat), own, hunt.rolled(flown))
    and if own.is_alive() {
      flown == hunt.fly(luck, ground, dusk.forecast[night], own.condition().strength)
    } else {
      flown is none
    }
}

// A promise is only made or given more time by asking, and only ends with a gift to its lender or
// with a night.
spec fn has_tracked_promise(now: Roost, before: Roost, move: Move) -> Bool {
  match move {
    :give(to) if before.promise?.lender == to => now.has_ended_promise(before, :kept, now.past.size)
    :sup(_) => now.has_judged_promise(before)
    :ask(_) | :ask_for_time => now.outcomes == before.outcomes
    else => now.has_same_promises(before)
  }
}

// A move that isn't allowed does nothing.
pub fn Season.play(edit self, move: Move) {
  spec is_allowed = (old self).allows(move)
  claim if not is_allowed { identical(self, old self) }
  claim @seed == old @seed and @forecast == old @forecast
  claim if is_allowed and move is :hunt(ground) {
    @roost.has_heard_each_plea() and every bat: Bat { has_hunted(self, old self, ground, bat) }
  }

  spec is_sharing = move is :give(_) | :beg | :settle | :ask(_) | :ask_for_time
  claim if is_sharing {
    food_held(@roost.larder.bodies) == food_held(old @roost.larder.bodies)
  }

  claim if is_sharing { @roost.has_only_shared(old @roost) }
  claim if is_allowed and move is :give(to) {
    worth = night.worth_to((old @roost).body(to))
    @roost.tonight.gifts == old @roost.tonight.gifts + [Gift { from: you, to, worth }]
  }

  claim if move is :beg | :settle {
    @roost.tonight.given_by(you) == old @roost.tonight.given_by(you)
  }

  claim if is_allowed and is_sharing {
    plea = Plea { bat: you, is_honest: (old @roost).body(you).food == 0 }
    @roost.tonight.pleas == old @roost.tonight.pleas + if move == :beg { [plea] } else { [] }
  }

  claim if is_allowed and move is :ask(neighbor) {
    @request is some(request) and @roost.has_asked_for_loan(old @roost, neighbor, request)
  }

  claim if is_allowed and move == :ask_for_time {
    @request is some(request) and @roost.has_asked_for_time(old @roost, request)
  }

  claim if is_allowed and move is :sup(appetite) { @roost.has_slept(old @roost, appetite) }
  claim if is_allowed { has_tracked_promise(@roost, old @roost, move) }
  claim if is_allowed { is_in_turn(old @phase, move, @phase) }

  if not @allows(move) { return }
  match move {
    :hunt(ground) => @go_hunting(ground)
    :give(to) => @roost.give(you, to)
    :beg | :settle => {
      if move == :beg { @roost.beg(you) }
      @roost.share()
      @phase = :supper
    }
    :ask(neighbor) => @request = @roost.ask_for_loan(neighbor)
    :ask_for_time => @request = @roost.ask_for_time()
    :sup(appetite) => {
      @request = none
      @roost.sleep(appetite)
      goes_on = @roost.body(you).is_alive() and @roost.past.size < night_count
      @phase = if goes_on { :dusk } else { :over }
    }
  }
}

fn Season.go_hunting(edit self, your_ground: Ground) {
  proved require @phase == :dusk

  var hunts: Hunts = [none; bat_count]
  for bat in @roost.living() {
    ground = if bat == you { your_ground } else { @ground_of(bat) }
    luck = Luck { seed: @seed, night: @night(), bat }
    hunts[bat] = hunt.fly(luck, ground, @weather(), @roost.body(bat).condition().strength)
  }

  @roost.come_home(hunts)
  @phase = :sharing
}
