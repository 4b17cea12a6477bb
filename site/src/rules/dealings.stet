// What one bat remembers about another, and what it makes of that.

// Begging on this many of the recent nights makes the next plea suspicious.
pub const too_many_pleas = 3
pub const recent_nights = 6

// What a neighbor did on one night. All of it happens in the open roost, except for the catch.
pub data Conduct {
  seen_catch: Size? = none,
  begged: Bool = false,
  was_given_food: Bool = false,
  gave_food: Bool = false,
}

pub fn Conduct.is_unanswered(self) -> Bool { @begged and not @was_given_food }

pub fn Conduct.was_seen_hoarding(self) -> Bool { (@seen_catch else 0) > 1 and not @gave_food }

// How two bats stood before the season began.
pub table Bond | trust: Int {
  stranger     | 0
  familiar     | 2
  old_friend   | 5
}

// The promises that a borrower kept or broke to me, and those that it broke to anyone else.
pub data Credit { kept: Size = 0, broken: Size = 0, broken_to_others: Size = 0 }

pub data Dealings {
  bond: Bond = :stranger,
  is_gone: Bool = false,
  // A favor is a portion that answered one of my pleas, and a present is any other that I got.
  favors: Size = 0,
  presents: Size = 0,
  // These are the other beggars that I watched it feed.
  kindnesses: Size = 0,
  // These are the portions that I gave it.
  debts: Size = 0,
  // These are the nights that I begged in vain, having seen it catch plenty and share none.
  snubs: Size = 0,
  doubts: Size = 0,
  lies: Size = 0,
  credit: Credit = Credit {},
  tonight: Conduct = Conduct {},
  past: List<Conduct> = [],
}

// A favor earns more than a debt costs, so two bats who take turns both grow fonder.
pub fn Dealings.trust(self) -> Int {
  goodwill: Int = 5 * @favors + 2 * @presents + min(@kindnesses, 3) + @bond.trust
  grudge: Int = @debts + 2 * @snubs + 2 * @doubts + 6 * @lies
  good_faith: Int = 2 * @credit.kept - 6 * @credit.broken - 2 * @credit.broken_to_others
  goodwill - grudge + good_faith
}

pub fn Dealings.recent_pleas(self) -> Int {
  @past[max(0, @past.size - recent_nights)..].count(night => night.begged)
}

// Hunger can't be seen, so this is the roost's best guess at a bat's empty nights.
pub fn Dealings.nights_unanswered(self) -> Int {
  claim 0 <= result <= @past.size
  claim every at in @past.size - result..@past.size {
    @past[at].begged and not @past[at].was_given_food
  }

  claim if result < @past.size { not @past[@past.size - result - 1].is_unanswered() }

  @past.size - 1 - (@past.find_last_where(night => not night.is_unanswered()) else -1)
}

pub type Verdict = confirmed | plausible | suspicious | lie

// What I'd think of a plea from this neighbor tonight. My own eyes outweigh its record.
pub fn Dealings.verdict(self) -> Verdict {
  // Nobody is called a liar by a bat that didn't watch it catch something.
  claim (result == :lie) == ((@tonight.seen_catch else 0) > 0)
  claim (result == :confirmed) == (@tonight.seen_catch == 0)

  match @tonight.seen_catch {
    some(0) => :confirmed
    some(_) => :lie
    none => if @recent_pleas() >= too_many_pleas { :suspicious } else { :plausible }
  }
}

// Tonight has joined the past, and no count has changed but those of the grudges that it earned.
pub spec fn Dealings.has_slept_on(self, before: Dealings, i_begged_in_vain: Bool) -> Bool {
  seen = before.tonight
  @tonight == Conduct {}
    and @past == before.past + [seen]
    and @lies == before.lies + Int(seen.begged and before.verdict() == :lie)
    and @doubts == before.doubts + Int(seen.begged and before.verdict() == :suspicious)
    and @snubs == before.snubs + Int(i_begged_in_vain and seen.was_seen_hoarding())
    and (@bond, @favors, @presents, @kindnesses, @debts)
      == (before.bond, before.favors, before.presents, before.kindnesses, before.debts)
    and @credit == before.credit
}

// Grudges are formed in one's sleep.
pub fn Dealings.sleep_on(edit self, i_begged_in_vain: Bool) {
  claim @has_slept_on(old self, i_begged_in_vain) and @is_gone == old @is_gone

  if @tonight.begged {
    if @verdict() == :lie { @lies += 1 }
    if @verdict() == :suspicious { @doubts += 1 }
  }

  if i_begged_in_vain and @tonight.was_seen_hoarding() { @snubs += 1 }
  @past.push(replace(edit @tonight, Conduct {}))
}
