// A save holds only a seed and moves, so a change to the deal, the dice or a neighbor's choices
// would rewrite seasons that people have played. The digests here are of what the released game
// made of these saves. If one differs, keep the old rules for these seeds, and leave the digest.
import codec
import random
import sha256 { Sha256 }
import ./recap
import ./season { Move, Season }

// These never look at the game, so they stay the same whatever it does. It refuses some of them.
fn saved_moves(seed: Int) -> List<Move> {
  var rng = random.new(-seed), moves = List<Move>()
  for _ in 0..18 {
    moves.push(:hunt(if rng.below(5) == 0 { :forest } else { :pasture }))
    while rng.below(4) == 0 { moves.push(:give(1 + rng.below(7))) }
    if rng.below(2) == 0 { moves.push(:beg) }
    moves.push(:settle)
    if rng.below(3) == 0 { moves.push(:sup(:feast)) }
    moves.push(:sup(:modest))
  }

  moves
}

// This names each fact, so that the records can gain fields without changing it.
fn chronicle(game: Season) -> Text {
  var text = game.forecast.map(it => it.name).join(" ")
  for mind in game.roost.minds {
    text.add("\n{mind.nature.name}: {mind.about.map(it => it.bond.name).join(" ")}")
  }

  for record in game.roost.past {
    text.add("\n")
    for bat, own in record.hunts {
      flown = own else continue
      faces = flown.roll.map(face => "{face}").join("")
      text.add("{bat} rolls {faces} in {flown.ground.name} {flown.patch}. ")
    }

    for plea in record.pleas {
      text.add("{plea.bat} {if plea.is_honest { "begs" } else { "lies" }}. ")
    }

    for gift in record.gifts { text.add("{gift.from} feeds {gift.to}. ") }
    for bat in record.storers { text.add("{bat} stores. ") }
    for bat in record.deaths { text.add("{bat} starves. ") }
  }

  text
}

// These are the two ends of the older seeds, and of those that a new season draws.
test "a saved season comes back with the same weather, neighbors, rolls, pleas, gifts and deaths" {
  set_time_limit(120s)
  (first_seed, digest) = each(
    (0, "88a0987fcaf9cf90"),
    (999_999_500, "0e6642b7bdd361fe"),
    (1_000_000_000, "8f0ad002e7642f3a"),
    (1_999_999_500, "4fd6257e102a9734"),
  )
  var seasons = Sha256()
  for seed in first_seed..first_seed + 500 {
    seasons.add(chronicle(season.replay(seed, saved_moves(seed))))
  }

  expect codec.hex(seasons.digest()[..8]) == digest
}

// The same moves, with a request for a loan before each supper.
fn saved_moves_with_loans(seed: Int) -> List<Move> {
  var moves = List<Move>()
  for at, move in saved_moves(seed) {
    moves.push(move)
    if move == :settle { moves.push(:ask(1 + at % 7)) }
  }

  moves
}

test "a saved season comes back with the same loans, and their promises end the same way" {
  set_time_limit(120s)
  var seasons = Sha256(), fates = Set<Text>()
  for seed in 999_999_500..1_000_000_500 {
    game = season.replay(seed, saved_moves_with_loans(seed))
    seasons.add(chronicle(game))
    for loan in recap.loans(game) {
      seasons.add("{loan.promise.lender} lends on {loan.promise.night}: {loan.fate.name}. ")
      _ = fates.add(loan.fate.name)
    }
  }

  expect fates.size == 4
  expect codec.hex(seasons.digest()[..8]) == "561fa9e1255a8f1e"
}

test "a saved season comes back with the same promises given time, and they end the same way" {
  set_time_limit(120s)
  var seasons = Sha256(), given_time = 0
  for seed in 999_999_500..1_000_000_500 {
    var moves = List<Move>()
    for move in saved_moves_with_loans(seed) {
      moves.push(move)
      if move == :settle { moves.push(:ask_for_time) }
    }

    game = season.replay(seed, moves)
    seasons.add(chronicle(game))
    for loan in recap.loans(game) {
      seasons.add("Due on {loan.promise.due_night()}: {loan.fate.name} on {loan.night}. ")
      given_time += Int(loan.promise.has_more_time)
    }
  }

  expect given_time >= 100
  expect codec.hex(seasons.digest()[..8]) == "4b4e53c72671e8c7"
}
