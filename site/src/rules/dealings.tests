const quiet = Conduct {}
const refused = Conduct { begged: true }
const answered = Conduct { begged: true, was_given_food: true }

test "a plea is suspicious after three in six nights, until the oldest is forgotten" {
  var dealings = Dealings { past: [answered, quiet, refused, quiet, quiet, answered] }
  expect dealings.verdict() == :suspicious
  dealings.sleep_on(false)
  expect dealings.verdict() == :plausible and dealings.trust() == 0
}

test "a first run of bad luck is never suspicious" {
  dealings = Dealings { past: [quiet, refused, refused] }
  expect dealings.verdict() == :plausible and dealings.nights_unanswered() == 2
}

test "a meal or a quiet night ends a run of unanswered pleas" {
  expect Dealings {}.nights_unanswered() == 0
  expect Dealings { past: [refused, answered, refused] }.nights_unanswered() == 1
  expect Dealings { past: [refused, quiet] }.nights_unanswered() == 0
}

fn trust_after(tonight: Conduct, past: List<Conduct> = [], in_vain: Bool = false) -> Int {
  var dealings = Dealings { tonight, past }
  dealings.sleep_on(in_vain)
  dealings.trust()
}

test "lies and doubts are remembered, but a witness clears a frequent beggar" {
  often: List<Conduct> = [answered, answered, answered]
  expect trust_after(Conduct { begged: true, seen_catch: 1 }) == -6
  expect trust_after(refused, past: often) == -2
  expect trust_after(Conduct { begged: true, seen_catch: 0 }, past: often) == 0
}

test "only a bat that was seen with plenty, and fed nobody, is resented" {
  expect trust_after(Conduct { seen_catch: 2 }, in_vain: true) == -2
  expect trust_after(Conduct { seen_catch: 2 }) == 0
  expect trust_after(Conduct { seen_catch: 1 }, in_vain: true) == 0
  expect trust_after(Conduct { seen_catch: 3, gave_food: true }, in_vain: true) == 0
  expect trust_after(quiet, in_vain: true) == 0
}
