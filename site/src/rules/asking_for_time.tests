// When you can ask your lender for one more night, what it answers, and what that changes.
import ./bats { Bat, you }
import ./figs_loan { owing_fig }
import ./players { play_borrower }
import ./promises { Fate }
import ./recap
import ./script { Script, fig, mora, nettle }
import ./season { Season }

fn Script.due(self) -> Int? { @game.roost.promise.map(it => it.due_night() + 1) }

fn Script.can_ask_for_time(self) -> Bool { @game.allows(:ask_for_time) }

fn Script.trusts(self) -> List<Int> { bats.others.map(bat => @trust(bat)) }

fn Script.catch_seen_by(self, bat: Bat) -> Int? {
  @game.roost.minds[bat].about[you].tonight.seen_catch
}

// How each promise ended, and on which night, as the page numbers it.
fn Script.fates(self) -> List<(Fate, Int)> { recap.loans(@game).map(it => (it.fate, it.night + 1)) }

test "a lender waits one night after a failed hunt, and no longer" {
  unfed = owing_fig().until(5, :supper)
  expect unfed.game.weather() == :fog and unfed.food(you) == 0 and unfed.due() == 5
  granted = unfed.then(:ask_for_time)
  expect granted.game.request?.answer == :time(:waits)
    and granted.due() == 6
    and not granted.can_ask_for_time()
  expect granted.game.roost.minds == unfed.game.roost.minds
  expect granted.game.roost.larder == unfed.game.roost.larder and granted.askable().is_empty()
  expect granted.until(6, :dusk).trust(fig) == -1
  again = granted.until(6, :supper)
  expect again.game.roost.minds[you].about[you].tonight.is_unanswered()
  expect not again.can_ask_for_time() and again.askable().is_empty()
  dusk = again.until(7, :dusk)
  expect dusk.fates() == [(:broken, 6)] and dusk.trusts() == [-7, -2, -2, -2, -2, -2, -4]
}

test "you have to beg before you can ask for time, and a plea alone gets you none" {
  home = owing_fig().until(5, :sharing)
  (silent, begged) = (home.then(:settle), home.then(:beg))
  expect not home.can_ask_for_time() and not silent.can_ask_for_time()
  for played in [silent, begged] { expect played.until(6, :dusk).fates() == [(:broken, 5)] }
}

test "a promise with more time can be kept on its new night" {
  unlucky = Script(1_000_000_296).borrow(1, mora).until(4, :supper)
  expect unlucky.catch_seen_by(mora) == 0
  owing = unlucky.then(:ask_for_time).until(5, :sharing)
  expect (owing.food(you), owing.trust(mora)) == (2, -1)
  repaid = owing.then(:give(mora))
  expect repaid.trust(mora) == 3 and repaid.fates() == [(:kept, 5)]
}

test "a lender who saw your catch won't wait, and the season goes as if you hadn't asked" {
  liar = Script(1_000_000_003).borrow(1, fig).until(4, :sharing).then(:beg)
  expect liar.catch_seen_by(fig) == 2
  refused = liar.then(:ask_for_time)
  expect refused.game.request?.answer == :time(:wont_wait) and not refused.can_ask_for_time()
  dusk = refused.until(5, :dusk)
  expect dusk.fates() == [(:broken, 4)] and dusk.trusts() == [-13, -2, -2, -2, -2, -2, -2]
  expect dusk.game == liar.until(5, :dusk).game
}

test "you can ask only on the due night, even if you were fed and your lender begged too" {
  early = Script(1_000_000_775).borrow(1, mora).until(3, :sharing).then(:beg)
  expect not early.can_ask_for_time()
  fed = early.until(4, :supper)
  expect fed.game.roost.tonight.pleas.any(it => it.bat == mora)
  expect fed.game.roost.tonight.gifts.any(it => it.from == fig and it.to == you)
  granted = fed.then(:ask_for_time)
  expect granted.due() == 5 and (fed.food(you), granted.food(you)) == (1, 1)
}

test "a promise that gets more time on the last night is still owed" {
  last = Script(1_000_000_013).borrow(15, nettle).until(18, :supper)
  expect last.until(18, :over).fates() == [(:broken, 18)]
  over = last.then(:ask_for_time).until(18, :over)
  expect over.game.roost.body(you).is_alive()
  expect over.fates() == [(:still_owed, 18)] and over.due() == 19
}

test "a promise with more time lapses if you both starve on its new night" {
  over =
    Script(1_000_003_077).borrow(8, mora).until(11, :supper).then(:ask_for_time).until(12, :over)
  expect over.game.roost.past[11].deaths.has(you) and over.fates() == [(:lapsed, 12)]
}

test "a lender goes by what it saw itself, and never by your roll, your store or the onlookers" {
  set_time_limit(120s)
  var answers = Set<(Text, Bool)>()

  // Few borrowers beg on the due night with just a stored portion, but the last of these does.
  for seed in List.filled_by(3000, at => at) + [3480] {
    var game = Season(seed)
    for move in play_borrower(seed, asks_for_time: true).moves {
      game.play(move)
      if move != :ask_for_time { continue }
      (home, own) = (game.roost, game.roost.minds[you])
      lender = home.promise?.lender else panic("no promise is open")
      has_lied = home.tonight.pleas.any(it => it.bat == you and not it.is_honest)
      circumstance = if home.tonight.hunts[you]?.portions() != 0 {
        if own.witnesses().has(lender) {
          "a catch that the lender saw"
        } else if own.witnesses().is_empty() {
          "a catch that nobody saw"
        } else {
          "a catch that only others saw"
        }
      } else if has_lied {
        "no catch, but a portion in store"
      } else if home.minds[lender].about[you].verdict() == :suspicious {
        "no catch, and a suspicious plea"
      } else {
        "no catch"
      }

      _ = answers.add((circumstance, game.request?.answer == :time(:waits)))
    }
  }

  expect answers == Set<(Text, Bool)>.of([
    ("a catch that the lender saw", false),
    ("a catch that nobody saw", true),
    ("a catch that only others saw", true),
    ("no catch, but a portion in store", true),
    ("no catch, and a suspicious plea", true),
    ("no catch", true),
  ])
}
