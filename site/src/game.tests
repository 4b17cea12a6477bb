// These saves are written out as the released page stored them.
import test_tabs { BrowserTab, css, open_tab, role, wait }

with test_tabs

fn open_stored(text: Str) -> BrowserTab {
  tab = open_tab("/")
  tab.store(:local, "season", text)
  tab.reload()
  tab
}

const feasting_loner = `{"seed":1000000022,"moves":[`
  + `{"hunt":"pasture"},"settle",{"sup":"feast"},{"hunt":"pasture"},"settle",{"sup":"modest"},`
  + `{"hunt":"pasture"},"settle",{"sup":"modest"},{"hunt":"pasture"},"settle",{"sup":"modest"}]}`

test "a finished season comes back with its weather, its neighbors and its ledger" {
  tab = open_stored(feasting_loner)
  for night, weather in ["Balmy", "Cloudy", "Cloudy", "Moonlit", "Balmy", "Fog"] {
    expect tab.name_of(css(".calendar li:nth-child({night + 1})")) == "Night {night + 1}: {weather}"
  }

  expect tab.is_visible("You starved on night 4")
  cells = tab.texts(css(".roll-call td"))
  expect cells[..4] == ["Fig scrounger", "0", "0", "1"]
  expect ["Mora gambler", "Luna softhearted", "Nettle wary"].all(it => cells.has(it))
  expect tab.texts(css(".ledger"))
    == ["The roost caught 45 portions: 34 eaten, 8 spoiled and 3 still in store."]
}

const unfinished = `{"seed":255,"moves":[`
  + `{"hunt":"pasture"},{"give":2},"settle",{"sup":"modest"},{"hunt":"forest"},"beg"]}`

test "a season with an older seed comes back in the middle of a night" {
  tab = open_stored(unfinished)
  expect tab.is_visible("Night 2 of 18")
  expect tab.texts(css(".reserves dd, .turn h2, .news p"))
    == ["4", "0 of 3", "Nobody came", "Indigo fed Mora."]
}

const notice =
  "Your saved season couldn't be read, so this is a new one. " + "Your first move will replace it."

const with_unknown_move = `{"seed":1000000009,"moves":[{"hunt":"pasture"},"dance"]}`

test "a save that can't be read is reported, and left as it was until your first move" {
  text = each(with_unknown_move, "hello")
  tab = open_stored(text)
  expect tab.is_visible(notice)
  tab.reload()
  expect tab.is_visible(notice) and tab.stored(:local, "season") == text

  tab.click("Safe dice: the pasture")
  expect not tab.is_visible(notice)
  tab.click("Skip")
  landed = tab.screen()
  tab.reload()
  expect not tab.is_visible(notice) and tab.screen() == landed
}

test "whatever is stored, the page either opens that season or says that it couldn't" {
  set_time_limit(120s)
  tab = open_stored(unfinished)
  var damaged: List<Text> = ["null", "[]", `{"moves":[]}`, `{"seed":"255"}`, `{"seed":1e99}`]
  for move in [`{"give":8}`, `{"hunt":"cave"}`, "7"] {
    damaged.push(unfinished.replace(`"beg"`, move))
  }

  for size in 0..unfinished.size by 8 { damaged.push(unfinished[..size]) }

  // These can all be read, though they have a field that's new or a move that's out of turn.
  readable = [
    unfinished,
    unfinished.replace(`"seed"`, `"name":"Ada","seed"`),
    unfinished.replace(`"beg"`, `"ask_for_time"`),
  ]
  for at, text in damaged {
    tab.store(:local, "season", text)

    // The season that's on the screen isn't a new one, so there's nothing to say until a reload.
    expect not tab.is_visible(notice) and tab.is_visible("Night 2 of 18")
    tab.reload()
    expect tab.is_visible(notice) and tab.is_visible("Night 1 of 18")
    expect tab.stored(:local, "season") == text
    tab.store(:local, "season", readable[at % readable.size])
    expect not tab.is_visible(notice) and tab.is_visible("Night 2 of 18")
  }
}

test "a first visit has no notice, and nor does a season with no moves yet" {
  tab = open_tab("/")
  expect not tab.is_visible(notice)
  tab.click("New season")
  tab.reload()
  expect not tab.is_visible(notice)
}

test "the notice and the save stay until you move or start again, even if that can't be saved" {
  set_time_limit(120s)
  (control, is_full) = (each("Risky dice: the forest", "New season"), each(false, true))
  tab = open_stored(with_unknown_move)
  for other in ["Turn sound on", "Fig is indifferent to you", "How to play", "Got it"] {
    tab.click(other)
  }

  // You can't beg at dusk, so this isn't a move.
  tab.press("b")
  expect tab.is_visible(notice) and tab.stored(:local, "season") == with_unknown_move

  tab.set_storage_full(is_full)
  tab.click(control)
  expect not tab.is_visible(notice)
}

test "in each layout, the notice is in the window, wherever the page has been scrolled to" {
  set_time_limit(120s)
  tab = open_stored(with_unknown_move)
  tab.set_frame_rate(10)
  for (width, height) in [(1280, 800), (800, 600), (390, 800), (320, 568), (844, 390), (568, 320)] {
    tab.resize(width, height)
    for distance in [-2000.0, 2000.0] {
      tab.scroll_by(css(".turn"), 0.0, distance)
      wait(200ms)
      expect tab.texts(role(:alert)).has(notice)
      box = tab.bounding_box(css("p", text: notice))
      expect box.x >= 0.0 and box.x + box.width <= F64(width)
      expect box.y >= 0.0 and box.y + box.height <= F64(height)

      // This fails if anything covers it.
      tab.point_at(css("p", text: notice), box.width / 2.0, box.height / 2.0)
    }

    expect not tab.overflows_horizontally(css("html"))
  }
}
