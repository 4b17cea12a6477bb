import ./players { Style, next_move, play_out }

fn survivors_of_200(style: Style) -> Int {
  List.filled_by(200, seed => play_out(seed, style).game).count(it => it.roost.body(you).is_alive())
}

test "sharing is the best way to survive, and lying every night is no better than honesty" {
  set_time_limit(120s)
  [loners, takers, liars, sharers] = Style.all.map(survivors_of_200) else panic("a style is new")
  expect loners < 100 and loners <= takers and liars <= takers
  expect takers + 40 <= sharers and 140 <= sharers <= 180
}

test "a season replays from its seed and its moves" (seed: Int, style: Style) {
  played = play_out(seed, style)
  expect played.game.forecast.size == night_count
  expect replay(seed, played.moves) == played.game
}

// This works out a bat's season from the record alone, without the larder.
fn night_of_death(game: Season, bat: Bat, feasts: [Bool]) -> Int? {
  var store = 0, empty = 0
  for number, night in game.roost.past {
    food = store
      + (night.hunts[bat]?.portions() else 0)
      + night.gifts.count(it => it.to == bat)
      - night.gifts.count(it => it.from == bat)
    empty = if food == 0 { empty + 1 } else { 0 }
    if empty == 3 { return number }
    store = if food > (if bat == you and feasts[number] { 2 } else { 1 }) { 1 } else { 0 }
  }

  none
}

test "whatever you try, bats die on just their third empty night, and then take no part" (
  seed: Int,
  attempts: List<Move>,
) {
  var game = Season(seed), feasts = List<Bool>(), untried = attempts
  while game.phase != :over {
    move = untried.pop() else next_move(game, :sharer)
    if game.allows(move) and move is :sup(appetite) { feasts.push(appetite == :feast) }
    game.play(move)
  }

  nights = game.roost.past
  for bat in bats.all {
    death = night_of_death(game, bat, feasts)
    expect nights.find_where(night => night.deaths.has(bat)) == death
    if bat == you { expect nights.size == (death else 17) + 1 }
    for night in nights[(death else continue) + 1..] {
      expect night.hunts[bat] is none and night.pleas.all(plea => plea.bat != bat)
      expect night.gifts.all(gift => gift.from != bat and gift.to != bat)
    }
  }
}

test "you can't plead hunger once the roost has watched you give" {
  game = List
      .filled_by(20, seed => replay(seed, [:hunt(:pasture)]))
      .first_where(it => it.roost.body(you).food > 0)
    else panic("nobody was lucky")
  expect game.allows(:beg)
  expect not replay(game.seed, [:hunt(:pasture), :give(3)]).allows(:beg)
}

test "nothing happens after the season is over" (move: Move) {
  expect not play_out(1, :sharer).game.allows(move)
}

test "a long save replays just as it was played, refused moves and all" (seed: Int) {
  var game = Season(seed), moves = List<Move>()
  while game.phase != :over {
    var tries: List<Move> = [:give(you), :give(you), :give(you)]
    if game.roost.body(you).food > 2 { tries.push(:give(1 + moves.size % 7)) }
    for move in tries + [next_move(game, :sharer)] {
      game.play(move)
      moves.push(move)
    }
  }

  expect replay(seed, moves) == game
}

test "you start among strangers, who have one scrounger and two old friends each" (seed: Int) {
  game = Season(seed)
  minds = game.roost.minds
  expect bats.others.count(bat => minds[bat].nature == :scrounger) == 1
  for bat in bats.others {
    expect minds[bat].about[you].trust() == 0
    friends = bats.all.filter(other => minds[bat].about[other].bond == :old_friend)
    expect friends.size == 2 and friends.all(it => minds[it].about[bat].bond == :old_friend)
  }

  expect game.forecast[0] == :balmy and not game.forecast[..6].has(:storm)
}

test "the forecast doesn't tell you whether your first risky roll will pay" {
  // Nights 2 to 6 can fall in 60 orders. For each, this has whether the roll paid in some season.
  var outcomes = Set<(List<Weather>, Bool)>()
  for seed in least_new_seed..least_new_seed + 3000 {
    game = replay(seed, [:hunt(:forest)])
    _ = outcomes.add((game.forecast[1..6], game.roost.body(you).food > 0))
  }

  expect outcomes.size == 2 * 60
}

test "no bat's luck on any night can be read from the way that the season was dealt" {
  set_time_limit(120s)
  var seeds_by_deal = Map<List<Weather>, List<Int>>()
  for seed in least_new_seed..least_new_seed + 3000 {
    seeds_by_deal.get_or_insert(Season(seed).forecast[1..6], []).push(seed)
  }

  for night in 0..night_count {
    for bat in bats.all {
      for _, seeds in seeds_by_deal {
        // This die pays on half of its faces, and each deal has about 50 seeds.
        lucky = seeds.count(seed => {
          hunt.fly(Luck { seed, night, bat }, :pasture, :balmy, 1).portions() > 0
        })

        expect 0 < lucky < seeds.size
      }
    }
  }
}

test "the largest seed that an older page could save keeps its weather" {
  expect Season(999_999_999).forecast[..9].map(it => it.name).join(" ")
    == "balmy moonlit cloudy balmy cloudy fog fog cloudy balmy"
}
