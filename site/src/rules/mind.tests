import random { Rng }
import ./dealings { Bond, Credit }

const begging = Conduct { begged: true }

fn mind_with(neighbors: [Dealings], nature: Nature = :fair) -> Mind {
  var mind = Mind { me: 7, nature }
  for bat, neighbor in neighbors { mind.about[bat] = neighbor }
  mind
}

fn fed_by(mind: Mind, food: Size) -> Bat? { mind.choose_gift(Body { food })?.to }

test "the dearer a beggar is, the less a bat needs to have before it gives" {
  expect fed_by(mind_with([Dealings { tonight: begging }]), 9) is none
  admired = mind_with([Dealings { tonight: begging, kindnesses: 7 }])
  expect fed_by(admired, 3) is none and fed_by(admired, 4) == 0
  friend = mind_with([Dealings { tonight: begging, favors: 1 }])
  expect fed_by(friend, 1) is none and fed_by(friend, 2) == 0
}

test "the most generous beggar is fed first, and ahead of a dearer friend who isn't begging" {
  mind = mind_with([
    Dealings { favors: 9 },
    Dealings { tonight: begging, favors: 1 },
    Dealings { tonight: begging, favors: 2 },
  ])
  expect fed_by(mind, 6) == 2
}

test "only food that can't be stored becomes a present, and only to repay a gift" {
  mind = mind_with([Dealings { favors: 3, debts: 3 }, Dealings { favors: 1 }])
  expect fed_by(mind, 2) is none and fed_by(mind, 3) == 1
  expect fed_by(mind_with([]), 9) is none
}

test "an old lie outweighs one favor, but not two" {
  expect fed_by(mind_with([Dealings { tonight: begging, lies: 1, favors: 1 }]), 9) is none
  expect fed_by(mind_with([Dealings { tonight: begging, lies: 1, favors: 2 }]), 9) == 0
}

test "a stranger's third night of begging moves a softhearted bat that its first didn't" {
  expect fed_by(mind_with([Dealings { tonight: begging }], nature: :softhearted), 3) is none
  desperate = Dealings { tonight: begging, past: [begging, begging] }
  expect fed_by(mind_with([desperate], nature: :softhearted), 3) == 0
}

test "a fed bat gives up its own supper for a dying friend, and a hungry one doesn't" {
  mind = mind_with([Dealings { tonight: begging, past: [begging, begging], favors: 1 }])
  expect fed_by(mind, 1) == 0
  expect mind.choose_gift(Body { food: 1, empty_nights: 1 }) is none
  expect fed_by(mind_with([Dealings { tonight: begging, past: [begging], favors: 9 }]), 1) is none
}

test "a scrounger won't lie in front of a crowd" {
  watching = Dealings { tonight: Conduct { seen_catch: 0 } }
  expect mind_with([watching; 2], nature: :scrounger).will_beg(Body { food: 1 })
  expect not mind_with([watching; 3], nature: :scrounger).will_beg(Body { food: 1 })
}

test "a hungry bat plays safe" (nature: Nature) {
  expect mind_with([], nature: nature).choose_ground(Body { empty_nights: 1 }) == :pasture
}

test "a bat gambles on a full store unless it's wary, and a gambler on a full stomach too" {
  for nature in Nature.all {
    mind = mind_with([], nature: nature)
    for has_feasted in [false, true] {
      expect (mind.choose_ground(Body { food: 1, has_feasted }) == :forest) == (nature != :wary)
      expect (mind.choose_ground(Body { has_feasted }) == :forest) == (nature == :gambler)
    }
  }
}

test "from quickest to slowest to feed a beggar, the natures are as the ending says" {
  natures: List<Nature> = [:softhearted, :fair, :wary, :scrounger]
  beggar = Dealings { tonight: begging, favors: 1, debts: 1 }
  portions_needed = natures.map(nature => {
    List.filled_by(20, food => fed_by(mind_with([beggar], nature: nature), food)).find(0)
  })

  expect portions_needed == [2, 3, 4, 7]
}

// Most counts are small, so that choices are close, but some are as large as a season allows.
fn draw_count(edit rng: Rng) -> Size { rng.below([1, 1, 2, 2, 4, 19][rng.below(6)]) }

fn draw_conduct(edit rng: Rng) -> Conduct {
  Conduct {
    seen_catch: if rng.chance(0.3) { draw_count(edit rng) } else { none },
    begged: rng.chance(0.5),
    was_given_food: rng.chance(0.2),
    gave_food: rng.chance(0.2),
  }
}

fn draw_credit(edit rng: Rng) -> Credit {
  Credit {
    kept: draw_count(edit rng),
    broken: draw_count(edit rng),
    broken_to_others: draw_count(edit rng),
  }
}

fn draw_dealings(edit rng: Rng) -> Dealings {
  Dealings {
    bond: Bond.all[rng.below(3)],
    is_gone: rng.chance(0.05),
    favors: draw_count(edit rng),
    presents: draw_count(edit rng),
    kindnesses: draw_count(edit rng),
    debts: draw_count(edit rng),
    snubs: draw_count(edit rng),
    doubts: draw_count(edit rng),
    lies: draw_count(edit rng),
    credit: if rng.chance(0.7) { Credit {} } else { draw_credit(edit rng) },
    tonight: draw_conduct(edit rng),
    past: List.filled_by(rng.below(18), _ => draw_conduct(edit rng)),
  }
}

fn pleas_in_six_nights(known: Dealings) -> Int {
  var latest = known.past.reversed()
  latest.truncate(6)
  latest.count(it => it.begged)
}

// The weights that the game was balanced with, written out without any of the game's helpers.
fn plain_eagerness(nature: Nature, food: Int, known: Dealings) -> Int? {
  if food == 0 or known.is_gone or known.tonight.was_given_food { return none }
  var trust: Int = [0, 2, 5][Int(known.bond)] + min(known.kindnesses, 3)
  trust += 5 * known.favors + 2 * known.presents
  trust -= known.debts + 2 * known.snubs + 2 * known.doubts + 6 * known.lies
  trust += 2 * known.credit.kept
  trust -= 6 * known.credit.broken + 2 * known.credit.broken_to_others
  if not known.tonight.begged {
    is_owed = known.favors + known.presents > known.debts
    return if food >= 3 and is_owed and trust > 0 { trust } else { none }
  }

  var in_vain = 0
  for night in known.past {
    in_vain = if night.begged and not night.was_given_food { in_vain + 1 } else { 0 }
  }

  if food == 1 and in_vain != 2 { return none }
  belief = match known.tonight.seen_catch {
    some(0) => 1
    some(_) => return none
    none => if pleas_in_six_nights(known) >= 3 { -2 } else { 0 }
  }

  sympathy = trust + [2, 0, 0, -1, -3][Int(nature)] + belief + min(in_vain, 2)
  needed = [6, 5, 4, 3, 3, 3].get(food - 1) else 1
  if sympathy >= needed { 1000 + sympathy } else { none }
}

test "an offer matches a plain model, for any reserves and any history" {
  var rng = random.new(1), offers = 0
  for _ in 0..50_000 {
    (nature, food) = (Nature.all[rng.below(5)], rng.below(20))
    known = draw_dealings(edit rng)
    offer = mind_with([known], nature: nature).choose_gift(Body { food })
    expect offer?.eagerness == plain_eagerness(nature, food, known)
    offers += Int(offer is not none)
  }

  expect offers > 5000
}

test "a bat begs with food in hand just if it's a scrounger, little watched and not yet doubted" {
  var rng = random.new(2)
  for _ in 0..5000 {
    (nature, food) = (Nature.all[rng.below(5)], 1 + rng.below(17))
    known = List.filled_by(8, _ => draw_dealings(edit rng))
    watchers = known[..7].count(it => it.tonight.seen_catch is not none)
    expect mind_with(known, nature: nature).will_beg(Body { food })
      == (nature == :scrounger and watchers < 3 and pleas_in_six_nights(known[7]) < 3)
  }
}

test "between equal friends, a bat feeds the next one round from its own perch" {
  friend = Dealings { tonight: begging, favors: 1 }
  var mind = mind_with([friend, Dealings {}, friend])
  expect fed_by(mind, 2) == 0
  mind.me = 1
  expect fed_by(mind, 2) == 2
}

test "a bat that's asked for a loan gives the first answer that fits" {
  (seen_catch, trust, food, empty_nights, answer) = each<(Size?, Int, Size, Int, LoanAnswer)>(
    (1, 5, 9, 0, :saw_your_catch),
    (1, -1, 0, 0, :saw_your_catch),
    (0, -1, 9, 0, :distrusts_you),
    (none, -1, 0, 0, :distrusts_you),
    (0, 0, 2, 2, :lends),
    (none, 5, 1, 0, :lends),
    (none, 4, 1, 0, :has_none_to_spare),
    (none, 5, 1, 1, :has_none_to_spare),
    (none, 5, 0, 0, :has_none_to_spare),
  )
  opinion = Dealings { favors: 1, debts: 5 - trust, tonight: Conduct { begged: true, seen_catch } }
  for nature in Nature.all {
    expect mind_with([opinion], nature: nature).choose_loan_answer(Body { food, empty_nights })
      == answer
  }
}
