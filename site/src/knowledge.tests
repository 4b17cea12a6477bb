// What the page tells you during a season has to be true, and has to be something you could know.
import test_tabs { css }
import ./advice
import ./cast
import ./news
import ./rules/bats { Bat, you }
import ./rules/night { Night }
import ./rules/players { Style, play_borrower, play_out }
import ./rules/script { Script }
import ./rules/season { Move, Season, replay }
import ./scene/cutscene { Cutscene }
import ./scene/picture { Mood }
import ./scene/staging
import ./story

fn seen_catch(record: Night, bat: Bat) -> Int? {
  (own, other) = (try record.hunts[you], try record.hunts[bat])
  if (own.ground, own.patch) == (other.ground, other.patch) { other.portions() } else { none }
}

fn has_begged(record: Night, bat: Bat) -> Bool { record.pleas.any(it => it.bat == bat) }

fn was_fed(record: Night, bat: Bat) -> Bool { record.gifts.any(it => it.to == bat) }

fn nights_in_vain(past: [Night], bat: Bat) -> Int {
  var run = 0
  for record in past {
    run = if has_begged(record, bat) and not was_fed(record, bat) { run + 1 } else { 0 }
  }

  run
}

// All that you could have seen or heard of a night.
fn your_view(record: Night) -> Text {
  sights = bats.all.map(bat => "{seen_catch(record, bat) else -1} {has_begged(record, bat)}")
  (sights + record.gifts.map(it => "{it.from} fed {it.to}")).join(", ")
}

test "two first nights that look the same to you read the same, whatever the others rolled"
    with test_tabs {
  set_time_limit(120s)
  whole: List<Move> = [:hunt(:forest), :beg]
  moves: List<Move> = whole[..each(1, 2)]
  tab = story.open_script(Script.replay(0, moves))
  var first_seeds = Map<Text, Int>(), pairs = 0, seed = 0
  while pairs < 8 {
    seed += 1
    record = replay(seed, moves).roost.tonight
    twin = first_seeds.get_or_insert(your_view(record), seed)

    // In each pair, some plea is a lie in just one of the two.
    if replay(twin, moves).roost.tonight.pleas == record.pleas { continue }
    screens = [seed, twin].map(luck => {
      story.load(tab, Script.replay(luck, moves))
      (tab.screen(), tab.count(css(".board *")))
    })

    expect screens[0] == screens[1] and screens[0].0.contains("I'm hungry")
    pairs += 1
  }
}

test "each night, the panel has your own catch and food, your witnesses and every beggar"
    with test_tabs {
  set_time_limit(120s)
  (seed, style) = each((1271, Style.sharer), (35, Style.liar))
  (moves, tab) = (play_out(seed, style).moves, story.open_script(Script(seed)))
  for at, move in moves {
    if move is not :hunt(_) { continue }
    played = Script.replay(seed, moves[..at + 1])
    story.load(tab, played)
    home = played.game.roost
    (record, own) = (home.tonight, home.body(you))
    expect tab.texts(css(".turn h2"))
      == ["You caught {advice.portions(seen_catch(record, you) else -1)}"]
    expect tab.texts(css(".reserves dd")) == ["{own.food}", "{own.empty_nights} of 3"]
    expect tab.texts(css(".pleas b")) == record.pleas.map(it => cast.name(it.bat))
    cries: List<Text> = record.pleas.map(plea => match nights_in_vain(home.past, plea.bat) {
      0 => "I'm hungry"
      1 => "Still hungry"
      else => "I'm dying!"
    })

    expect tab.texts(css(".speech")) == cries
    seen = bats.others.filter_map(bat => seen_catch(record, bat).map(it => "{cast.name(bat)} {it}"))
    ending = if seen.is_empty() { "Nobody saw your roll." } else { "theirs ({seen.join(", ")})." }
    expect tab.texts(css(".witnesses"))[0].ends_with(ending)
  }
}

fn at_every_move(check: fn(Season, Move)) {
  for seed in 0..200 {
    borrowers = [false, true].map(it => play_borrower(seed, asks_for_time: it))
    for played in [play_out(seed, Style.all[seed % 4])] + borrowers {
      var game = Season(seed)
      for move in played.moves {
        check(game, move)
        game.play(move)
      }
    }
  }
}

test "the canvas shows your own dice, and no face gives away a bat's reserves" {
  at_every_move((game, _) => {
    (record, frame) = (game.roost.tonight, staging.at_rest(game, :wide))
    expect frame.dice.map(it => it.face) == (record.hunts[you]?.roll else [])
    for bat in bats.others {
      caught_you = has_begged(record, you)
        and seen_catch(record, bat) is not none
        and seen_catch(record, you) != 0
      mood: Mood = if game.roost.past.any(it => it.deaths.has(bat)) {
        :ghost
      } else if was_fed(record, bat) {
        :happy
      } else if has_begged(record, bat) {
        :begging
      } else if caught_you or game.roost.minds[bat].about[you].trust() < -1 {
        :cross
      } else {
        :calm
      }

      expect frame.actors[bat].mood == mood
      if mood != :ghost {
        expect (frame.actors[bat].scale, frame.actors[bat].opacity) == (1.0, 1.0)
      }
    }
  })
}

fn says(lines: [Text], group: [Bat], deed: Str) -> Bool {
  found = lines.filter(line => line.ends_with(deed))
  if group.is_empty() { found.is_empty() } else { found == ["{cast.names(group)} {deed}"] }
}

test "supper's news names just the bats who wake with a new grudge" {
  at_every_move((game, move) => {
    if move is not :sup(_) { return }
    var dawn = copy game
    dawn.play(move)
    (home, lines) = (game.roost, news.after_sharing(game.roost))
    was = home.minds.map(it => it.about[you])
    now = dawn.roost.minds.map(it => it.about[you])
    wronged = home.neighbors().filter(bat => now[bat].lies > was[bat].lies)
    doubters = home.neighbors().filter(bat => now[bat].doubts > was[bat].doubts)
    snubbed = home.neighbors().filter(bat => now[bat].snubs > was[bat].snubs)
    unfed =
      bats.others.filter(bat => has_begged(home.tonight, bat) and not was_fed(home.tonight, bat))
    expect says(lines, wronged, "caught you lying.")
    expect says(lines, doubters, "found your plea suspicious.")
    expect says(lines, snubbed, "will remember that you shared none of your catch.")
    expect says(lines, unfed, "begged in vain.")
  })
}

test "the warning before a plea comes true" {
  at_every_move((game, _) => {
    if not game.allows(:beg) { return }
    var dawn = copy game
    dawn.play(:beg)
    dawn.play(:sup(:modest))
    (was, now) = (game.roost.minds, dawn.roost.minds)
    wronged = bats.others.filter(bat => now[bat].about[you].lies > was[bat].about[you].lies)
    warning = advice.on_begging(was[you], game.roost.body(you))
    expect warning.starts_with("It's true") == (game.roost.body(you).food == 0)
    expect warning.starts_with("A lie, and") == not wronged.is_empty()
    expect wronged.is_empty() or warning.starts_with("A lie, and {cast.names(wronged)} will know.")
    if bats.others.any(bat => now[bat].about[you].doubts > was[bat].about[you].doubts) {
      expect warning.ends_with("will hold it against you.")
    }
  })
}

test "the news has every gift to a neighbor, and every death" {
  at_every_move((game, move) => {
    if move is not :sup(_) { return }
    (gifts, lines) = (game.roost.tonight.gifts, news.after_sharing(game.roost))
    for giver in bats.all {
      fed = gifts.filter(it => it.from == giver and it.to != you).map(it => it.to).sorted()
      opening = "{cast.name(giver)} fed "
      told = lines.filter(line => line.starts_with(opening))
      expect if fed.is_empty() { told.is_empty() } else { told == ["{opening}{cast.names(fed)}."] }
    }

    var dawn = copy game
    dawn.play(move)
    starved = game.roost.living().filter(bat => not dawn.roost.living().has(bat))
    expect says([news.at_dusk(dawn.roost) else ""], starved, "starved in the night.")
  })
}

test "the evidence on a plea is what you saw and heard, and never the beggar's reserves" {
  urgency = [
    "",
    " It begged in vain last night.",
    " It has begged in vain for two nights, and may not see dawn.",
    " If its pleas were all true, it would be dead by now.",
  ]
  at_every_move((game, _) => {
    (past, record) = (game.roost.past, game.roost.tonight)
    for bat in bats.others.filter(it => has_begged(record, it)) {
      pleas = past[max(0, past.size - 6)..].count(it => has_begged(it, bat))
      ending = urgency[min(nights_in_vain(past, bat), 3)]
      expect advice.evidence(game.roost.minds[you], bat) == match seen_catch(record, bat) {
        some(0) => "You saw it catch nothing.{ending}"
        some(count) => "A lie! You saw it catch {count.with_noun("portion", "portions")}."
        none if pleas >= 3 => "Suspicious: {pleas} pleas in the last 6 nights.{ending}"
        none => "You didn't see it hunt.{ending}"
      }
    }
  })
}

test "on every hunt, just your witnesses stay in sight" {
  at_every_move((before, move) => {
    if move is not :hunt(_) { return }
    var after = copy before
    after.play(move)
    frame = Cutscene { move, before, after }.frame(:wide, 2.1)
    for bat in before.roost.living() {
      expect (frame.actors[bat].opacity > 0.01)
        == (seen_catch(after.roost.tonight, bat) is not none)
    }
  })
}

test "at dawn, you're told of a broken promise just if its lender holds a new one against you" {
  at_every_move((game, move) => {
    if move is not :sup(_) { return }
    var dawn = copy game
    dawn.play(move)
    (was, now) = (game.roost.minds, dawn.roost.minds)
    wronged = bats.others.filter(bat => {
      now[bat].about[you].credit.broken > was[bat].about[you].credit.broken
    })

    told = news.on_promise(dawn.roost) else ""
    expect told.starts_with("You broke") == not wronged.is_empty()
    if wronged.is_empty() { return }

    // You were warned, too.
    expect told.contains(cast.names(wronged)) and wronged == [game.due_tonight()?.lender else you]
  })
}
