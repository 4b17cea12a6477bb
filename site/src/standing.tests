import ./rules/dealings { Credit }

test "each line of a history has its own count" {
  known = Dealings {
    favors: 11,
    presents: 12,
    kindnesses: 13,
    debts: 14,
    snubs: 15,
    doubts: 16,
    lies: 17,
    credit: Credit { kept: 18, broken: 19, broken_to_others: 20 },
  }

  expect of_you(known).map(it => (it.text, it.count, it.is_fond)) == [
    ("You answered its plea", 11, true),
    ("You gave it a present", 12, true),
    ("You fed another beggar", 13, true),
    ("You kept a promise to it", 18, true),
    ("It fed you", 14, false),
    ("You had plenty while it begged", 15, false),
    ("You begged suspiciously often", 16, false),
    ("You lied about your hunger", 17, false),
    ("You broke a promise to it", 19, false),
    ("You broke a promise to another", 20, false),
  ]
  expect of_neighbor(known).map(it => (it.text, it.count, it.is_fond)) == [
    ("It answered your plea", 11, true),
    ("It gave you a present", 12, true),
    ("It fed another beggar", 13, true),
    ("It had plenty while you begged", 15, false),
    ("It begged suspiciously often", 16, false),
    ("It lied about its hunger", 17, false),
  ]
}

test "the hearts follow a bat's trust" {
  // Trust runs from 10 down to -4.
  expect List.filled_by(15, debts => attitude(Dealings { favors: 2, debts }).hearts)
    == [3, 2, 2, 2, 2, 2, 1, 1, 1, 1, 0, -1, -1, -1, -2]
}
