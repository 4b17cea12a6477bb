import ./dealings { Conduct }

const begging = Conduct { begged: true }

fn mind_with(neighbors: [Dealings], nature: Nature = :fair) -> Mind {
  var mind = Mind { me: 7, nature }
  for bat, neighbor in neighbors { mind.about[bat] = neighbor }
  mind
}

fn fed_by(mind: Mind, food: Size) -> Bat? { mind.choose_gift(Body { food })?.to }

test "a stranger is fed only from plenty, and a friend from the last spare portion" {
  stranger = mind_with([Dealings { tonight: begging }])
  expect fed_by(stranger, 3) is none and fed_by(stranger, 4) == 0
  friend = mind_with([Dealings { tonight: begging, favors: 1 }])
  expect fed_by(friend, 1) is none and fed_by(friend, 2) == 0
}

test "the most generous beggar is fed first, and ahead of a dearer friend who isn't begging" {
  mind = mind_with([
    Dealings { favors: 9 },
    Dealings { tonight: begging, favors: 1 },
    Dealings { tonight: begging, favors: 2 },
  ])
  expect fed_by(mind, 6) == 2
}

test "only food that can't be stored becomes a present, and only for a friend" {
  mind = mind_with([Dealings {}, Dealings { is_old_friend: true }])
  expect fed_by(mind, 3) is none and fed_by(mind, 4) == 1
  expect fed_by(mind_with([]), 9) is none
}

test "an old lie outweighs one favor, but not two" {
  expect fed_by(mind_with([Dealings { tonight: begging, lies: 1, favors: 1 }]), 9) is none
  expect fed_by(mind_with([Dealings { tonight: begging, lies: 1, favors: 2 }]), 9) == 0
}

test "a stranger's third night of begging moves a bat that its first didn't" {
  expect fed_by(mind_with([Dealings { tonight: begging, past: [begging, begging] }]), 3) == 0
}

test "a scrounger won't lie in front of a crowd" {
  watching = Dealings { tonight: Conduct { seen_catch: 0 } }
  expect mind_with([watching], nature: :scrounger).will_beg(Body { food: 1 })
  expect not mind_with([watching, watching], nature: :scrounger).will_beg(Body { food: 1 })
}

test "a hungry bat plays safe" (nature: Nature) {
  expect mind_with([], nature: nature).choose_ground(Body { empty_nights: 1 }) == :pasture
}
