// Asking a neighbor for a loan, as the page shows it.
import test_tabs { css, wait }
import ./advice
import ./rules/figs_loan { owing_fig, unfed }
import ./rules/players { first_moment }
import ./rules/promises { Promise }
import ./rules/script { Script, fig, indigo }
import ./story { open_script }

with test_tabs

test "when nobody comes, the panel has the terms, whom you can ask, and the catches that you saw" {
  tab = open_script(unfed())
  expect tab.texts(css(".turn h2")) == ["Nobody came"]
  expect tab.texts(css(".asking p")) == [
    "You can ask just one neighbor. If it lends you a portion, you promise to repay it by night 5."
      + " Break your word, and the whole roost will trust you less.",
  ]
  expect tab.texts(css(".ask b")) == ["Fig", "Mora", "Pico", "Luna", "Nettle"]
  expect tab.texts(css(".ask:has(small) :is(b, small)"))
    == ["Pico", "You saw it catch 1.", "Nettle", "You saw it catch 2."]
}

test "the list shows each neighbor's hearts" {
  tab = open_script(Script(1_000_000_008).until(1, :sharing).then(:give(indigo)).until(2, :supper))
  for (name, hearts, label) in [
    ("Fig", 1, "is warming to you"),
    ("Indigo", 2, "counts you as a friend"),
  ] {
    expect tab.count(css("[aria-label='Ask {name}'] .full")) == hearts
    expect tab.name_of(css("[aria-label='Ask {name}'] [role=img]")) == "It {label}."
  }
}

test "you hear a refusal, and can't ask again or take it back, even by reloading" {
  tab = open_script(unfed())
  news = tab.texts(css(".news p"))
  tab.click("Ask Nettle")
  for _ in 0..2 {
    expect tab.texts(css(".turn h2, .reply b, .reply q"))
      == ["Nobody came", "Nettle", "I have none to spare."]
    expect tab.texts(css(".news p")) == news
    expect tab.texts(css(".turn button strong")) == ["Sleep hungry"]
    expect tab.count(css(".turn button")) == 1
    tab.reload()
  }
}

test "a refusal is gone by the next night, when you can ask the same neighbor again" {
  tab = open_script(Script(1_000_000_016).until(1, :supper))
  tab.click("Ask Pico")
  expect tab.texts(css(".reply b, .reply q")) == ["Pico", "I have none to spare."]
  for choice in ["Sleep hungry", "Safe dice: the pasture", "Beg for supper"] { tab.click(choice) }
  expect tab.texts(css(".turn h2, .reply")) == ["Nobody came"]
  tab.click("Ask Pico")
  expect tab.texts(css(".debt p, .turn h2"))
    == ["You owe Pico a portion by night 5.", "Pico lent you a portion"]
}

test "a witness tells a liar why it won't lend, and a bat who didn't see lends enough to feast" {
  tab = open_script(Script(1_000_000_005).until(1, :sharing))
  tab.click("Pretend to be hungry")
  if each(true, false) {
    tab.click("Ask Indigo")
    expect tab.texts(css(".reply q")) == ["I saw your catch."] and not tab.is_visible("Feast")
  } else {
    tab.click("Ask Luna")
    expect tab.texts(css(".reserves dd, .turn h2")) == ["2", "0 of 3", "Luna lent you a portion"]
    expect tab.is_visible("Feast") and tab.count(css(".reply, .asking")) == 0
  }
}

test "you can't ask while you owe, and a broken promise gets you refused" {
  owing = owing_fig()
  tab = open_script(owing.until(5, :supper))
  expect tab.texts(css(".asking")) == ["You can't ask for a loan while you owe Fig."]
  story.load(tab, owing.until(6, :supper))
  tab.click("Ask Luna")
  expect tab.texts(css(".reply q")) == ["I don't trust you."]
}

test "the answer waits for the cutscene, and a double click asks once" {
  tab = open_script(unfed(), is_still: false)
  tab.double_click("Ask Fig")
  expect tab.texts(css(".reserves dd, .turn h2")) == ["0", "0 of 3", "You turn to a neighbor…"]
  wait(2s)
  expect tab.texts(css(".reserves dd, .turn h2")) == ["1", "0 of 3", "Fig lent you a portion"]
}

test "the terms say when a promise would be due after the season's end" {
  expect advice.on_borrowing(14).contains("by night 18. Break your word")
  expect advice.on_borrowing(15).ends_with("by night 19, which is after the season ends.")
  expect advice.on_owing(Promise { night: 14, lender: fig }, 16).ends_with("by night 18.")
  expect advice.on_owing(Promise { night: 15, lender: fig }, 17)
    == "You owe Fig a portion by night 19, after the season ends."
}

test "a loan on the last night can save your life, and is still owed" {
  tab = open_script(Script(1_000_000_003).until(18, :supper))
  expect tab.texts(css(".asking p"))[0].ends_with("by night 21, which is after the season ends.")
  tab.click("Ask Mora")
  tab.click("Eat and sleep")
  expect tab.texts(css(".turn h2, .thanks, .loans li")) == [
    "You saw the season out",
    "Mora spared you 1 empty night. On night 18, Mora saved your life.",
    "Mora's loan of night 18: still owed, and due by night 21.",
  ]
}

test "you're told when there's nobody to ask" {
  alone = first_moment((it, move) => {
    home = it.game.roost
    move == :beg and home.promise is none and home.tonight.pleas.size == home.living().size
  })

  expect open_script(alone).texts(css(".asking"))
    == ["You can't ask for a loan, since every neighbor has begged too or starved."]
}

test "the rules explain loans" {
  tab = open_script(unfed())
  tab.click("How to play")
  expect tab.is_visible("Borrow") and tab.has_text(css(".help"), "within the next three nights")
}
