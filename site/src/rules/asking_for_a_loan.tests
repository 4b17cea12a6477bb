// When you can ask for a loan, what each neighbor answers, and what a loan or a refusal changes.
import ./bats { Bat, you }
import ./figs_loan
import ./night { Gift }
import ./players { play_borrower }
import ./promises { LoanAnswer }
import ./script { Script, fig, indigo, luna, mora, nettle, pico }
import ./season { Move, Season }

fn answer(asker: Script, neighbor: Bat) -> LoanAnswer? {
  if asker.then(:ask(neighbor)).game.request?.answer is some(:loan(said)) { said } else { none }
}

test "you can ask once, and after a refusal the season goes as if you hadn't" {
  unfed = figs_loan.unfed()
  expect unfed.askable() == [fig, mora, pico, luna, nettle]
  expect unfed.game.roost.tonight.gifts.any(it => it.from == nettle and it.to == indigo)
  expect answer(unfed, nettle) == :has_none_to_spare
  refused = unfed.then(:ask(nettle))
  expect refused.askable().is_empty()
  expect refused.until(3, :dusk).game == unfed.until(3, :dusk).game
}

test "you can't ask before you've begged, or if you kept to yourself" {
  home = figs_loan.first_dusk().until(2, :sharing)
  expect home.askable().is_empty() and home.then(:settle).askable().is_empty()
}

test "a loan is a gift that answers your plea, and is due in three nights" {
  unfed = figs_loan.unfed()
  lent = unfed.then(:ask(fig))
  expect (unfed.food(fig), lent.food(fig), lent.food(you), lent.trust(fig)) == (2, 1, 1, -1)
  home = lent.game.roost
  expect home.tonight.gifts
    == unfed.game.roost.tonight.gifts + [Gift { from: fig, to: you, worth: :supper }]
  expect home.minds[you].about[fig].favors == 1
  expect home.minds[mora].about[fig].kindnesses
    == unfed.game.roost.minds[mora].about[fig].kindnesses + 1
  expect home.promise.map(it => (it.lender, it.due_night() + 1)) == (fig, 5)
}

test "a witness won't lend to a liar, but a bat who didn't see will" {
  liar = Script(1_000_000_005).until(1, :sharing).then(:beg)
  expect (liar.food(you), liar.food(indigo)) == (1, 2)
  expect answer(liar, indigo) == :saw_your_catch
  expect liar.then(:ask(indigo)).until(2, :dusk).trust(indigo) == -6
  lent = liar.then(:ask(luna))
  expect lent.food(you) == 2 and lent.game.allows(:sup(:feast))
}

test "only a friend lends its last portion, and then it sleeps hungry" {
  friendly = Script(1_000_000_008).until(1, :sharing).then(:give(indigo))
  expect friendly.trust(indigo) == 5
  unfed = friendly.until(2, :supper)
  expect (unfed.food(fig), unfed.food(indigo), unfed.trust(fig)) == (1, 1, 1)
  expect answer(unfed, fig) == :has_none_to_spare and answer(unfed, indigo) == :lends
  dusk = unfed.then(:ask(indigo)).until(3, :dusk)
  expect dusk.game.roost.body(indigo).empty_nights == 1 and dusk.trust(indigo) == 4
}

test "a friend who went hungry last night keeps its last portion" {
  unfed = Script(1_000_000_588).until(1, :sharing).then(:give(luna)).until(3, :supper)
  expect (unfed.trust(luna), unfed.food(luna), unfed.game.roost.body(luna).empty_nights)
    == (5, 1, 1)
  expect answer(unfed, luna) == :has_none_to_spare
}

test "a refusal, of a loan or of time, changes nothing that comes after it" {
  set_time_limit(120s)
  asks_for_time = each(false, true)
  var refusals = 0, refusals_of_time = 0
  for seed in 0..500 {
    var game = Season(seed), unasked = List<Move>()
    for move in play_borrower(seed, asks_for_time: asks_for_time).moves {
      game.play(move)
      if move is :ask(_) and game.request?.answer != :loan(:lends) {
        refusals += 1
      } else if move == :ask_for_time and game.request?.answer == :time(:wont_wait) {
        refusals_of_time += 1
      } else {
        unasked.push(move)
      }
    }

    expect season.replay(seed, unasked) == game
  }

  expect refusals >= 500 and (refusals_of_time > 0) == asks_for_time
}
