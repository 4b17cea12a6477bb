import test_tabs { css, wait }
import ./advice
import ./rules/bats { you }
import ./rules/figs_loan { breaks_promise, owing_fig, unfed }
import ./rules/players
import ./rules/promises { Promise }
import ./rules/script { Script, cacao, fig, indigo, luna, pico }
import ./rules/season { Move, Phase }
import ./story { open_script }

with test_tabs

test "when nobody comes, the panel has the terms, whom you can ask, and the catches that you saw" {
  tab = open_script(unfed())
  expect tab.texts(css(".turn h2")) == ["Nobody came"]
  expect tab.texts(css(".asking p")) == [
    "You can ask just one neighbor. If it lends you a portion, you promise to repay it by night 5."
      + " Break your word, and the whole roost will trust you less.",
  ]
  expect tab.texts(css(".ask b")) == ["Fig", "Mora", "Pico", "Luna", "Nettle"]
  expect tab.texts(css(".ask:has(small) :is(b, small)"))
    == ["Pico", "You saw it catch 1.", "Nettle", "You saw it catch 2."]
}

test "the list shows each neighbor's hearts" {
  tab = open_script(Script(1_000_000_008).until(1, :sharing).then(:give(indigo)).until(2, :supper))
  for (name, hearts, label) in [
    ("Fig", 1, "is warming to you"),
    ("Indigo", 2, "counts you as a friend"),
  ] {
    expect tab.count(css("[aria-label='Ask {name}'] .full")) == hearts
    expect tab.name_of(css("[aria-label='Ask {name}'] [role=img]")) == "It {label}."
  }
}

test "you hear a refusal, and can't ask again or take it back, even by reloading" {
  tab = open_script(unfed())
  news = tab.texts(css(".news p"))
  tab.click("Ask Nettle")
  for _ in 0..2 {
    expect tab.texts(css(".turn h2, .refusal b, .refusal q"))
      == ["Nobody came", "Nettle", "I have none to spare."]
    expect tab.texts(css(".news p")) == news
    expect tab.texts(css(".turn button strong")) == ["Sleep hungry"]
    expect tab.count(css(".turn button")) == 1
    tab.reload()
  }
}

test "a witness tells a liar why it won't lend, and a bat who didn't see lends enough to feast" {
  tab = open_script(Script(1_000_000_005).until(1, :sharing))
  tab.click("Pretend to be hungry")
  if each(true, false) {
    tab.click("Ask Indigo")
    expect tab.texts(css(".refusal q")) == ["I saw your catch."] and not tab.is_visible("Feast")
  } else {
    tab.click("Ask Luna")
    expect tab.texts(css(".reserves dd, .turn h2")) == ["2", "0 of 3", "Luna lent you a portion"]
    expect tab.is_visible("Feast") and tab.count(css(".refusal, .asking")) == 0
  }
}

test "you can't ask while you owe, and a broken promise gets you refused" {
  owing = owing_fig()
  tab = open_script(owing.until(5, :supper))
  expect tab.texts(css(".asking")) == ["You can't ask for a loan while you owe Fig."]
  story.load(tab, owing.until(6, :supper))
  tab.click("Ask Luna")
  expect tab.texts(css(".refusal q")) == ["I don't trust you."]
}

test "the answer waits for the cutscene, and a double click asks once" {
  tab = open_script(unfed(), is_still: false)
  tab.double_click("Ask Fig")
  expect tab.texts(css(".reserves dd, .turn h2")) == ["0", "0 of 3", "You turn to a neighbor…"]
  wait(2s)
  expect tab.texts(css(".reserves dd, .turn h2")) == ["1", "0 of 3", "Fig lent you a portion"]
}

test "the terms say when a promise would be due after the season's end" {
  expect advice.on_borrowing(14).contains("by night 18. Break your word")
  expect advice.on_borrowing(15).ends_with("by night 19, which is after the season ends.")
  expect advice.on_owing(Promise { night: 14, lender: fig }, 16).ends_with("by night 18.")
  expect advice.on_owing(Promise { night: 15, lender: fig }, 17)
    == "You owe Fig a portion by night 19, after the season ends."
}

const warning_on_begging = breaks_promise + " But you can then ask for more time."

test "the panel and the cave show whom you owe in every phase, and only the due night warns" {
  set_time_limit(120s)
  tab = open_script(unfed())
  expect tab.count(css(".debt, .owed")) == 0
  tab.click("Ask Fig")
  expect tab.texts(css(".debt p")) == ["You owe Fig a portion by night 5."]
  for night in 3..=5 {
    for phase in [Phase.dusk, :sharing, :supper] {
      owing = owing_fig().until(night, phase)
      story.load(tab, owing)
      ending = if night == 5 { ", which is tonight." } else { "." }
      expect tab.texts(css(".debt p")) == ["You owe Fig a portion by night 5{ending}"]
      expect tab.texts(css(".perch:has(.owed) .tag")) == ["Fig"]
      expect tab.is_visible("Repay Fig") == (phase == :sharing and owing.food(you) > 0)
      warnings: List<Text> = match (night, phase) {
        (5, :sharing) => [warning_on_begging, breaks_promise]
        (5, :supper) => [breaks_promise]
        else => []
      }

      expect tab.texts(css(".choice .due")) == warnings
      if not warnings.is_empty() {
        expect tab.count(css(".choice:not(:has(#time-outcome))")) == warnings.size
      }
    }
  }

  tab.click("Sleep hungry")
  expect tab.texts(css(".promise-news"))
    == ["You broke your promise to Fig, and the whole roost trusts you less."]
  expect tab.count(css(".debt, .owed")) == 0 and tab.is_visible("Fig resents you")
}

test "repaying keeps your promise, and taking the gift back reopens it" {
  tab = open_script(owing_fig().until(3, :sharing))
  expect tab.is_visible("Fig doubts you")
  tab.click("Repay Fig")
  expect tab.texts(css(".reserves dd, .debt p")) == ["2", "0 of 3", "You kept your promise to Fig."]
  expect tab.is_visible("Fig is warming to you") and not tab.is_visible("Repay Fig")
  expect tab.count(css(".owed")) == 0
  tab.click("Take it back")
  expect tab.texts(css(".reserves dd, .debt p"))
    == ["3", "0 of 3", "You owe Fig a portion by night 5."]
  expect tab.is_visible("Fig doubts you") and tab.count(css(".owed")) == 1
  tab.click("Repay Fig")
  tab.click("Done sharing")
  tab.click("Eat and store")
  expect tab.is_visible("Night 4 of 18") and tab.count(css(".debt, .promise-news")) == 0
}

test "what you owe stays on the panel while a move plays out, and its end isn't given away" {
  tab = open_script(owing_fig().until(5, :supper), is_still: false)
  tab.click("Sleep hungry")
  expect tab.texts(css(".debt p, .turn h2"))
    == ["You owe Fig a portion by night 5, which is tonight.", "The day goes by…"]
  wait(4s)
  expect tab.count(css(".debt")) == 0 and tab.count(css(".promise-news")) == 1
}

test "the next dusk, and no later one, says that a promise lapsed" {
  dusk = Script(1_000_000_802).until(6, :supper).then(:ask(pico)).until(10, :dusk)
  tab = open_script(dusk)
  expect tab.texts(css(".promise-news"))
    == ["Your promise to Pico has lapsed, and nobody holds it against you."]
  story.load(tab, dusk.until(11, :dusk))
  expect tab.is_visible("Night 11 of 18") and tab.count(css(".promise-news")) == 0
}

test "a supper that will kill you doesn't warn that it breaks your promise" {
  tab = open_script(Script(1_000_000_899).until(3, :supper).then(:ask(cacao)).until(6, :supper))
  expect tab.texts(css(".debt p")) == ["You owe Cacao a portion by night 6, which is tonight."]
  expect tab.texts(css(".outcome")) == [
    "You can ask just once. Cacao will agree unless it saw you catch something.",
    "A third empty night will kill you.",
  ]
}

// Plays one borrower's season after another, until a move leads to a moment like this.
fn first_moment(is_wanted: fn(Script, Move) -> Bool) -> Script {
  for seed in 0..5000 {
    var played = Script(seed)
    for move in players.play_borrower(seed).moves {
      played = played.then(move)
      if is_wanted(played, move) { return played }
    }
  }

  panic("no season gets there")
}

test "you're told when there's nobody to ask" {
  alone = first_moment((it, move) => {
    home = it.game.roost
    move == :beg and home.promise is none and home.tonight.pleas.size == home.living().size
  })

  expect open_script(alone).texts(css(".asking"))
    == ["You can't ask for a loan, since every neighbor has begged too or starved."]
}

test "on the due night, you're warned off feasting or giving your last portion away" {
  due = first_moment((it, move) => {
    move is :hunt(_) and it.game.due_tonight() == fig and it.food(you) == 2
  })

  tab = open_script(due.then(:settle))
  expect tab.texts(css("#modest-outcome .due, #feast-outcome .due")) == [breaks_promise; 2]
  story.load(tab, due)
  tab.click(css(".tag", text: "Mora"))
  expect tab.texts(css(".due")) == [breaks_promise, warning_on_begging]
  tab.click("Give Mora a portion")
  last_portion = "Give your last portion to anyone but Fig, and you'll break your promise."
  expect tab.texts(css(".due")) == [last_portion, breaks_promise, last_portion]
  tab.click(css(".tag", text: "Fig"))
  expect tab.texts(css(".due")) == [last_portion, breaks_promise]
  tab.click("Give Fig a portion")
  expect tab.count(css(".due")) == 0 and tab.is_visible("You kept your promise to Fig.")
}

test "a neighbor's history has the promises kept to it, broken to it and broken to others" {
  tab = open_script(owing_fig().until(3, :sharing).then(:give(fig)))
  tab.click(css(".tag", text: "Fig"))
  expect tab.texts(css("#neighbor li")) == [
    "You gave it a present ×1",
    "You kept a promise to it ×1",
    "It fed you ×1",
    "It answered your plea ×1",
  ]
  story.load(tab, owing_fig().until(6, :dusk))
  expect tab.texts(css("#neighbor li"))[..2] == ["It fed you ×1", "You broke a promise to it ×1"]
  tab.click(css(".tag", text: "Indigo"))
  expect tab.texts(css("#neighbor li"))[..2]
    == ["You had plenty while it begged ×1", "You broke a promise to another ×1"]
}

test "the ending thanks a lender whose promise you broke, and lists its loan" {
  tab = open_script(owing_fig().until(6, :supper).then(:ask(luna)).until(7, :over))
  expect tab.texts(css(".turn h2, .thanks, .loans li")) == [
    "You starved on night 7",
    "Fig spared you 1 empty night.",
    "Fig's loan of night 2: promise broken.",
  ]
  expect tab.texts(css(".roll-call td"))[1..3] == ["1", "0"]
}

test "a loan can save your life, and still be owed when you starve" {
  dying = Script(1_000_000_899).until(3, :supper)
  tab = open_script(dying.until(3, :over))
  expect tab.is_visible("You starved on night 3") and tab.count(css(".loans")) == 0
  story.load(tab, dying.then(:ask(cacao)).until(6, :over))
  expect tab.texts(css(".turn :is(h2, p, li)")) == [
    "You starved on night 6",
    "Cacao spared you 1 empty night. On night 3, Cacao saved your life.",
    "A hermit who hunted where you did, with your luck, would have starved on night 3.",
    "Cacao's loan of night 3: still owed, and due by night 6.",
  ]
}

test "the ending lists each of several loans, in order" {
  tab = open_script(players.play_borrower(1_000_001_182))
  expect tab.texts(css(".loans li")) == [
    "Indigo's loan of night 2: promise kept.",
    "Cacao's loan of night 11: promise lapsed, since Cacao starved.",
    "Mora's loan of night 14: promise broken.",
  ]
}

test "the rules explain loans" {
  tab = open_script(unfed())
  tab.click("How to play")
  expect tab.is_visible("Borrow") and tab.has_text(css(".help"), "within the next three nights")
}
