// How a bat makes up its mind. Each choice here is given one bat's Mind and its own Body, and this
// file imports neither the hunts nor the larder, so a choice can't depend on anything else.
import ./bats { Bat, bat_count, you }
import ./body { Appetite, Body, fatal_empty_nights, feast_portions, store_limit }
import ./dealings { Conduct, Dealings, Verdict }
import ./dice { Ground }
import ./promises { Fate, LoanAnswer, TimeAnswer }

// Warmth is added to the trust that a bat has in any beggar.
pub table Nature | warmth: Int {
  softhearted    | 2
  fair           | 0
  gambler        | 0
  wary           | -1
  scrounger      | -3
}

// `about[me]` is what a bat remembers of its own conduct.
pub data Mind { me: Bat, nature: Nature, about: [Dealings; bat_count] = [Dealings {}; bat_count] }

pub spec fn Mind.has_seen(self, other: Bat) -> Bool {
  other != @me and @about[other].tonight.seen_catch is not none
}

pub fn Mind.witnesses(self) -> List<Bat> {
  claim result == bats.all.filter(other => @has_seen(other))

  bats.all.filter(other => other != @me and @about[other].tonight.seen_catch is not none)
}

pub spec fn Mind.is_same_bat(self, before: Mind) -> Bool {
  @me == before.me and @nature == before.nature
}

pub spec fn Mind.has_noticed_only_catches(self, before: Mind) -> Bool {
  @is_same_bat(before) and every other: Bat {
    (now, known) = (@about[other], before.about[other])
    now == Dealings {
      ..known,
      tonight: Conduct { ..known.tonight, seen_catch: now.tonight.seen_catch },
    }
  }
}

pub fn Mind.notice_catches(edit self, seen: [Size?; bat_count]) {
  claim every hunter: Bat { @about[hunter].tonight.seen_catch == seen[hunter] }
  claim @has_noticed_only_catches(old self)

  for hunter in 0..bat_count { @about[hunter].tonight.seen_catch = seen[hunter] }
}

pub spec fn Mind.has_noticed_plea(self, before: Mind, beggar: Bat) -> Bool {
  @is_same_bat(before) and every other: Bat {
    known = before.about[other]
    begged = known.tonight.begged or other == beggar
    @about[other] == Dealings { ..known, tonight: Conduct { ..known.tonight, begged } }
  }
}

pub fn Mind.notice_plea(edit self, beggar: Bat) {
  claim @has_noticed_plea(old self, beggar)

  @about[beggar].tonight.begged = true
}

pub spec fn Mind.has_noticed_gift(self, before: Mind, from: Bat, to: Bat) -> Bool {
  is_answer = before.about[to].tonight.is_unanswered()
  @is_same_bat(before) and every other: Bat {
    (now, known) = (@about[other], before.about[other])
    now.favors == known.favors + Int(other == from and to == @me and is_answer)
      and now.presents == known.presents + Int(other == from and to == @me and not is_answer)
      and now.kindnesses
        == known.kindnesses + Int(other == from and from != @me and to != @me and is_answer)
      and now.debts == known.debts + Int(other == to and from == @me)
      and now.tonight == Conduct {
        ..known.tonight,
        gave_food: known.tonight.gave_food or other == from,
        was_given_food: known.tonight.was_given_food or other == to,
      }
      and (now.snubs, now.doubts, now.lies) == (known.snubs, known.doubts, known.lies)
      and (now.bond, now.is_gone, now.past) == (known.bond, known.is_gone, known.past)
      and now.credit == known.credit
  }
}

pub fn Mind.notice_gift(edit self, from: Bat, to: Bat) {
  claim @has_noticed_gift(old self, from, to)

  answers_plea = @about[to].tonight.is_unanswered()
  if to == @me and answers_plea { @about[from].favors += 1 }
  if to == @me and not answers_plea { @about[from].presents += 1 }
  if from != @me and to != @me and answers_plea { @about[from].kindnesses += 1 }
  if from == @me { @about[to].debts += 1 }
  @about[from].tonight.gave_food = true
  @about[to].tonight.was_given_food = true
}

pub spec fn Mind.has_noticed_fate(self, before: Mind, lender: Bat, fate: Fate) -> Bool {
  @is_same_bat(before) and every other: Bat {
    (now, known) = (@about[other], before.about[other])
    (is_kept, is_broken) = (other == you and fate == :kept, other == you and fate == :broken)
    now == Dealings { ..known, credit: now.credit }
      and now.credit.kept == known.credit.kept + Int(is_kept and lender == @me)
      and now.credit.broken == known.credit.broken + Int(is_broken and lender == @me)
      and now.credit.broken_to_others
        == known.credit.broken_to_others + Int(is_broken and lender != @me)
  }
}

// The whole roost heard your promise, so everyone knows how it ends.
pub fn Mind.notice_fate(edit self, lender: Bat, fate: Fate) {
  claim @has_noticed_fate(old self, lender, fate)
  claim @about[you].trust() - (old @about)[you].trust() == match fate {
    :kept => if lender == @me { 2 } else { 0 }
    :broken => if lender == @me { -6 } else { -2 }
    :lapsed | :still_owed => 0
  }

  edit credit = @about[you].credit
  if fate == :kept and lender == @me { credit.kept += 1 }
  if fate == :broken and lender == @me { credit.broken += 1 }
  if fate == :broken and lender != @me { credit.broken_to_others += 1 }
}

pub spec fn Mind.has_slept(self, before: Mind) -> Bool {
  @is_same_bat(before) and every other: Bat {
    @about[other].has_slept_on(before.about[other], before.about[@me].tonight.is_unanswered())
  }
}

pub fn Mind.sleep(edit self, deaths: [Bat]) {
  claim @has_slept(old self)
  claim every other: Bat {
    @about[other].is_gone == ((old @about)[other].is_gone or deaths.has(other))
  }

  for bat in deaths { @about[bat].is_gone = true }
  begged_in_vain = @about[@me].tonight.is_unanswered()
  for edit other in @about { other.sleep_on(begged_in_vain) }
}

// Most bats only gamble with a supper in store to fall back on.
pub fn Mind.choose_ground(self, own: Body) -> Ground {
  is_daring = own.food > 0 or (@nature == :gambler and own.empty_nights == 0)
  if is_daring and @nature != :wary { :forest } else { :pasture }
}

// A scrounger also begs with food in hand, if few saw it hunt and its record will bear it.
pub fn Mind.will_beg(self, own: Body) -> Bool {
  claim if own.food == 0 { result }
  claim if result and own.food > 0 { @nature == :scrounger }

  if own.food == 0 { return true }
  @nature == :scrounger
    and @witnesses().size <= 2
    and @about[@me].recent_pleas() < dealings.too_many_pleas
}

pub fn choose_appetite(own: Body) -> Appetite {
  // A neighbor feasts just when it can still fill its store.
  claim (result == :feast) == (own.food >= 3)

  if own.food >= feast_portions + store_limit { :feast } else { :modest }
}

pub data Offer { to: Bat, eagerness: Int }

pub fn Mind.choose_gift(self, own: Body) -> Offer? {
  // A bat that's already hungry never gives up its supper.
  claim if result is not none { own.food > 1 or (own.food == 1 and own.empty_nights == 0) }

  // No bat feeds itself, the dead, or a beggar that it saw catch something tonight.
  claim if result is some(offer) { offer.to != @me and not @about[offer.to].is_gone }
  claim if result is some(offer) and @about[offer.to].tonight.begged {
    (@about[offer.to].tonight.seen_catch else 0) == 0
  }

  // Nobody is fed twice in a night.
  claim if result is some(offer) { not @about[offer.to].tonight.was_given_food }

  // A bat that's free to give picks the neighbor that it's most eager to feed, if there is one.
  spec is_free = not @about[@me].tonight.begged and own.food > Int(own.empty_nights > 0)
  claim if result is some(offer) {
    is_free and offer.eagerness == @eagerness_to_feed(@about[offer.to], own.food - 1)
  }

  claim every other: Bat {
    if is_free and other != @me and @eagerness_to_feed(@about[other], own.food - 1) is some(rival) {
      result is some(offer) and offer.eagerness >= rival
    }
  }

  if own.food == 0 or (own.food == 1 and own.empty_nights > 0) { return none }

  // Giving would contradict its own plea.
  if @about[@me].tonight.begged { return none }

  // Each bat looks round from its own perch, so that ties don't always go to the same neighbor.
  var best: Offer? = none
  for step in 1..bat_count {
    to = (@me + step) % bat_count
    eagerness = @eagerness_to_feed(@about[to], own.food - 1) else continue
    if eagerness > (best?.eagerness else -1) { best = Offer { to, eagerness } }
  }

  best
}

// This puts every beggar ahead of every present.
const plea_priority = 1000

fn Mind.eagerness_to_feed(self, other: Dealings, spare: Int) -> Int? {
  if other.is_gone or other.tonight.was_given_food { return none }
  if not other.tonight.begged {
    // Food that won't fit in the store goes to repay a friend.
    is_owed = other.favors + other.presents > other.debts and other.trust() > 0
    return if spare > store_limit and is_owed { other.trust() } else { none }
  }

  // A bat goes without supper only for a friend who would otherwise die tonight.
  if spare == 0 and other.nights_unanswered() != fatal_empty_nights - 1 { return none }

  belief = try credence(other.verdict())
  sympathy = other.trust() + @nature.warmth + belief + min(other.nights_unanswered(), 2)
  if sympathy >= sympathy_needed(spare) { plea_priority + sympathy } else { none }
}

// Generosity or a kept promise never makes a bat less eager to feed you, and a lie, a doubt, a snub
// or a broken promise never makes it more eager. Nor does it grow meaner as its own reserves grow.
pub proof fn virtue_never_hurts(
  own: Mind,
  worse: Dealings,
  better: Dealings,
  spare: Size,
  more_spare: Size,
) {
  require better.favors >= worse.favors and better.presents >= worse.presents
  require better.kindnesses >= worse.kindnesses and more_spare >= spare
  require better.lies <= worse.lies
    and better.doubts <= worse.doubts
    and better.snubs <= worse.snubs
  require better.credit.kept >= worse.credit.kept
    and better.credit.broken <= worse.credit.broken
    and better.credit.broken_to_others <= worse.credit.broken_to_others
  require (better.bond, better.is_gone, better.debts) == (worse.bond, worse.is_gone, worse.debts)
  require better.tonight == worse.tonight and better.past == worse.past
  claim if own.eagerness_to_feed(worse, spare) is some(eagerness) {
    own.eagerness_to_feed(better, more_spare) is some(greater) and greater >= eagerness
  }
}

// This is the trust at which a bat counts you as a friend.
const friendship = 5

// What a bat says when you ask it for a loan.
pub fn Mind.choose_loan_answer(self, own: Body) -> LoanAnswer {
  spec saw_catch = (@about[you].tonight.seen_catch else 0) > 0
  spec trust = @about[you].trust()
  spec can_spare = own.food >= 2 or (own.food == 1 and trust >= 5 and own.empty_nights == 0)
  claim (result == :saw_your_catch) == saw_catch
  claim (result == :distrusts_you) == (not saw_catch and trust < 0)
  claim (result == :lends) == (not saw_catch and trust >= 0 and can_spare)

  // A bat that went hungry last night keeps tonight's supper. This says nothing of later nights. A
  // bat that lends its only portion sleeps hungry, and may starve two nights later because of it.
  claim if result == :lends { own.food > Int(own.empty_nights > 0) }

  opinion = @about[you]
  if opinion.verdict() == :lie { return :saw_your_catch }
  if opinion.trust() < 0 { return :distrusts_you }
  would_go_without = opinion.trust() >= friendship and own.empty_nights == 0
  if own.food > 1 or (own.food == 1 and would_go_without) { :lends } else { :has_none_to_spare }
}

// What your lender says when you ask for one more night. It can't tell a catch that it didn't see
// from bad luck, so that gets the benefit of the doubt.
pub fn Mind.choose_time_answer(self) -> TimeAnswer {
  claim (result == :wont_wait) == ((@about[you].tonight.seen_catch else 0) > 0)

  if @about[you].verdict() == :lie { :wont_wait } else { :waits }
}

table credence(verdict: Verdict) -> Int? {
  :confirmed  => 1
  :plausible  => 0
  :suspicious => -2
  :lie        => none
}

// The less a bat has beyond its own supper, the dearer a friend has to be.
table sympathy_needed(spare: Int) -> Int {
  0     => 6
  1     => 5
  2     => 4
  3..=5 => 3
  else  => 1
}
