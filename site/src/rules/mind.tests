import ./dealings { Conduct }

const begging = Conduct { begged: true }

fn mind_with(neighbors: [Dealings], nature: Nature = :fair) -> Mind {
  var mind = Mind { me: 7, nature }
  for bat, neighbor in neighbors { mind.about[bat] = neighbor }
  mind
}

fn fed_by(mind: Mind, food: Size) -> Bat? { mind.choose_gift(Body { food })?.to }

test "the dearer a beggar is, the less a bat needs to have before it gives" {
  expect fed_by(mind_with([Dealings { tonight: begging }]), 9) is none
  admired = mind_with([Dealings { tonight: begging, kindnesses: 7 }])
  expect fed_by(admired, 3) is none and fed_by(admired, 4) == 0
  friend = mind_with([Dealings { tonight: begging, favors: 1 }])
  expect fed_by(friend, 1) is none and fed_by(friend, 2) == 0
}

test "the most generous beggar is fed first, and ahead of a dearer friend who isn't begging" {
  mind = mind_with([
    Dealings { favors: 9 },
    Dealings { tonight: begging, favors: 1 },
    Dealings { tonight: begging, favors: 2 },
  ])
  expect fed_by(mind, 6) == 2
}

test "only food that can't be stored becomes a present, and only to repay a gift" {
  mind = mind_with([Dealings { favors: 3, debts: 3 }, Dealings { favors: 1 }])
  expect fed_by(mind, 2) is none and fed_by(mind, 3) == 1
  expect fed_by(mind_with([]), 9) is none
}

test "an old lie outweighs one favor, but not two" {
  expect fed_by(mind_with([Dealings { tonight: begging, lies: 1, favors: 1 }]), 9) is none
  expect fed_by(mind_with([Dealings { tonight: begging, lies: 1, favors: 2 }]), 9) == 0
}

test "a stranger's third night of begging moves a softhearted bat that its first didn't" {
  expect fed_by(mind_with([Dealings { tonight: begging }], nature: :softhearted), 3) is none
  desperate = Dealings { tonight: begging, past: [begging, begging] }
  expect fed_by(mind_with([desperate], nature: :softhearted), 3) == 0
}

test "a fed bat gives up its own supper for a dying friend, and a hungry one doesn't" {
  mind = mind_with([Dealings { tonight: begging, past: [begging, begging], favors: 1 }])
  expect fed_by(mind, 1) == 0
  expect mind.choose_gift(Body { food: 1, empty_nights: 1 }) is none
  expect fed_by(mind_with([Dealings { tonight: begging, past: [begging], favors: 9 }]), 1) is none
}

test "a scrounger won't lie in front of a crowd" {
  watching = Dealings { tonight: Conduct { seen_catch: 0 } }
  expect mind_with([watching; 2], nature: :scrounger).will_beg(Body { food: 1 })
  expect not mind_with([watching; 3], nature: :scrounger).will_beg(Body { food: 1 })
}

test "a hungry bat plays safe" (nature: Nature) {
  expect mind_with([], nature: nature).choose_ground(Body { empty_nights: 1 }) == :pasture
}
