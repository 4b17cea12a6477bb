// These saves are written out as the released page stored them.
import test_tabs { BrowserTab, css, open_tab }

with test_tabs

fn open_stored(text: Str) -> BrowserTab {
  tab = open_tab("/")
  tab.store(:local, "season", text)
  tab.reload()
  tab
}

const feasting_loner = `{"seed":1000000022,"moves":[`
  + `{"hunt":"pasture"},"settle",{"sup":"feast"},{"hunt":"pasture"},"settle",{"sup":"modest"},`
  + `{"hunt":"pasture"},"settle",{"sup":"modest"},{"hunt":"pasture"},"settle",{"sup":"modest"}]}`

test "a finished season comes back with its weather, its neighbors and its ledger" {
  tab = open_stored(feasting_loner)
  for night, weather in ["Balmy", "Cloudy", "Cloudy", "Moonlit", "Balmy", "Fog"] {
    expect tab.name_of(css(".calendar li:nth-child({night + 1})")) == "Night {night + 1}: {weather}"
  }

  expect tab.is_visible("You starved on night 4")
  cells = tab.texts(css(".roll-call td"))
  expect cells[..4] == ["Fig scrounger", "0", "0", "1"]
  expect ["Mora gambler", "Luna softhearted", "Nettle wary"].all(it => cells.has(it))
  expect tab.texts(css(".ledger"))
    == ["The roost caught 45 portions: 34 eaten, 8 spoiled and 3 still in store."]
}

const unfinished = `{"seed":255,"moves":[`
  + `{"hunt":"pasture"},{"give":2},"settle",{"sup":"modest"},{"hunt":"forest"},"beg"]}`

test "a season with an older seed comes back in the middle of a night" {
  tab = open_stored(unfinished)
  expect tab.is_visible("Night 2 of 18")
  expect tab.texts(css(".reserves dd, .turn h2, .news p"))
    == ["4", "0 of 3", "Nobody came", "Indigo fed Mora."]
}

const notice =
  "Your saved season couldn't be read, so this is a new one. " + "Your first move will replace it."

const with_unknown_move = `{"seed":1000000009,"moves":[{"hunt":"pasture"},"dance"]}`

test "a save that can't be read is reported, and left as it was until your first move" {
  text = each(with_unknown_move, "hello")
  tab = open_stored(text)
  expect tab.is_visible(notice)
  tab.reload()
  expect tab.is_visible(notice) and tab.stored(:local, "season") == text

  tab.click("Safe dice: the pasture")
  expect not tab.is_visible(notice)
  tab.click("Skip")
  landed = tab.screen()
  tab.reload()
  expect not tab.is_visible(notice) and tab.screen() == landed
}
