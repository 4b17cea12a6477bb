// How a promise ends, and what that does to the roost's trust.
import ./bats { Bat, you }
import ./figs_loan { owing_fig }
import ./night { Night }
import ./players { play_borrower }
import ./promises { Fate, Outcome, Promise }
import ./recap
import ./script { Script, cacao, fig, luna, pico }
import ./season { Season, least_new_seed }

// Each loan's night, as the page numbers it, with its lender and its fate.
fn loans(played: Script) -> List<(Int, Bat, Fate)> {
  recap.loans(played.game).map(it => (it.promise.night + 1, it.promise.lender, it.fate))
}

test "the first portion that you give the lender keeps your promise, and it feeds you later" {
  owing = owing_fig().until(3, :sharing)
  expect (owing.food(you), owing.trust(fig)) == (3, -1)
  expect not owing.game.roost.minds[you].about[fig].tonight.begged
  expect owing.then(:give(pico)).game.roost.promise == Promise { night: 1, lender: fig }
  repaid = owing.then(:give(fig))
  expect repaid.trust(fig) == 3 and loans(repaid) == [(2, fig, :kept)]
  expect repaid.then(:give(fig)).trust(fig) == 5
  gifts = repaid.until(5, :supper).game.roost.tonight.gifts
  expect gifts.any(it => it.from == fig and it.to == you)
}

test "a promise breaks when its due night ends, and the whole roost trusts you less" {
  due = owing_fig().until(5, :supper)
  expect due.game.roost.minds[you].about[you].tonight.is_unanswered() and due.askable().is_empty()
  dusk = due.until(6, :dusk)
  expect bats.others.map(bat => dusk.trust(bat)) == [-7, -2, -2, -2, -2, -2, -4]
  unfed = dusk.until(6, :supper)
  refused = unfed.then(:ask(luna))
  expect unfed.food(luna) == 2 and refused.game.request?.answer == :loan(:distrusts_you)
  expect loans(refused.until(7, :over)) == [(2, fig, :broken)]
}

test "a promise lapses if its lender starves, even on the due night" {
  dusk = Script(1_000_000_802).until(6, :supper).then(:ask(pico)).until(10, :dusk)
  expect dusk.game.roost.past[8].deaths.has(pico) and loans(dusk) == [(6, pico, :lapsed)]
  expect dusk.game.roost.neighbors().all(bat => dusk.trust(bat) == 0)
}

test "a promise is still owed if you starve on its due night" {
  unfed = Script(1_000_000_899).until(3, :supper)
  expect unfed.then(:sup(:modest)).game.phase == :over
  lent = unfed.then(:ask(cacao))
  for night in 4..=6 { expect lent.until(night, :supper).askable().is_empty() }
  expect loans(lent.until(6, :over)) == [(3, cacao, :still_owed)]
}

fn plain_due_night(promise: Promise) -> Int {
  promise.night + if promise.has_more_time { 4 } else { 3 }
}

fn saw_your_catch(record: Night, watcher: Bat) -> Bool {
  own = record.hunts[you] else return false
  other = record.hunts[watcher] else return false
  (own.ground, own.patch) == (other.ground, other.patch) and own.portions() > 0
}

// This reads a promise's fate off the finished record, and never looks at the roost's own account.
fn plain_outcome(nights: [Night], promise: Promise) -> Outcome {
  for night in promise.night + 1..nights.size {
    record = nights[night]
    if record.gifts.any(it => it.from == you and it.to == promise.lender) {
      return Outcome { promise, fate: :kept, night }
    }

    if record.deaths.has(promise.lender) { return Outcome { promise, fate: :lapsed, night } }
    if night == plain_due_night(promise) and not record.deaths.has(you) {
      return Outcome { promise, fate: :broken, night }
    }
  }

  Outcome { promise, fate: :still_owed, night: nights.size - 1 }
}

test "each loan's promise ends once, as the record says, and before the next is made" {
  set_time_limit(120s)
  asks_for_time = each(false, true)

  // For each promise, this has its fate, whether that came on the due night, and on the last one.
  var kinds = Set<(Fate, Bool, Bool)>()

  // A lender seldom starves on the due night. It does in these two, and in the second so do you.
  rare_seeds = [1_000_009_165, 1_000_033_008]
  for seed in List.filled_by(3000, at => least_new_seed + at) + rare_seeds {
    var game = Season(seed), made = List<Promise>()
    for move in play_borrower(seed, asks_for_time: asks_for_time).moves {
      food = game.roost.body(you).food
      game.play(move)
      if move is :ask(lender) and game.roost.body(you).food > food {
        made.push(Promise { night: game.night(), lender })
      }

      if move == :ask_for_time {
        edit promise = made[made.size - 1]
        expect game.night() == promise.night + 3
        promise.has_more_time = not saw_your_catch(game.roost.tonight, promise.lender)
      }
    }

    outcomes = made.map(promise => plain_outcome(game.roost.past, promise))
    expect recap.loans(game) == outcomes
    for at, outcome in outcomes {
      if at > 0 { expect outcomes[at - 1].night < outcome.promise.night }
      is_last = outcome.night == game.night()
      _ = kinds.add((outcome.fate, outcome.night == plain_due_night(outcome.promise), is_last))
    }
  }

  // A promise only breaks on its due night, and is only left owed on the last one.
  expect kinds.size == 4 + 4 + 2 + 2
}
