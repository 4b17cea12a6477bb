import test_tabs { BoundingBox, BrowserTab, becomes_true, css, wait }
import ./rules/figs_loan { owing_fig, unfed }
import ./rules/season { Phase }
import ./story { open_at, open_script }

with test_tabs

fn is_within(inner: BoundingBox, outer: BoundingBox) -> Bool {
  inner.x >= outer.x
    and inner.y >= outer.y
    and inner.x + inner.width <= outer.x + outer.width
    and inner.y + inner.height <= outer.y + outer.height
}

// Returns the window's box.
fn turn_sideways(tab: BrowserTab, width: Int, height: Int) -> BoundingBox {
  tab.resize(width, height)
  wait(200ms)
  BoundingBox { x: 0.0, y: 0.0, width: F64(width), height: F64(height) }
}

test "a phone held sideways shows the bats, your catch, your reserves and your moves" {
  (move, outcome) = each(
    ("Feed Pico", "You gave Pico a portion."),
    ("Feed Luna", "You gave Luna a portion."),
    ("Keep to yourself", "Mora fed you"),
    ("Pretend to be hungry", "caught you lying."),
  )
  tab = open_at(12, :sharing)
  window = turn_sideways(tab, 844, 390)
  expect tab.texts(css(".reserves dd, .turn h2")) == ["1", "0 of 3", "You caught 1 portion"]
  expect tab.count(css(".perch")) == 8
  for part in [css("canvas, .perch, .reserves, .turn h2"), move] {
    expect tab.bounding_boxes(part).all(box => is_within(box, window))
  }

  tab.tap(move)
  expect tab.has_text(css(".turn"), outcome)
}

// Turns the wheel over the panel until this match shows there whole, and clear of your reserves.
fn can_reach(tab: BrowserTab, target: Str, index: Int, window: BoundingBox) -> Bool {
  for _ in 0..40 {
    box = tab.bounding_boxes(target)[index]
    is_covered =
      tab.count(css(".reserves")) > 0 and tab.bounding_box(css(".reserves")).overlaps(box)
    if is_within(box, window)
        and is_within(box, tab.bounding_box(css(".column")))
        and not is_covered {
      return true
    }

    tab.scroll_by(css(".column"), 0.0, 40.0)
  }

  false
}

test "on any phone held sideways, every screen fits, and only the panel scrolls" {
  set_time_limit(120s)
  (width, height) = each((844, 390), (568, 320), (667, 375), (1096, 411))
  tab = open_at(1, :dusk)
  window = turn_sideways(tab, width, height)

  // Six neighbors beg on night 15, and night 8's supper has two choices.
  for (night, phase) in [(1, Phase.dusk), (8, :supper), (15, :sharing), (17, :dusk), (18, :over)] {
    story.load(tab, story.until(night, phase))
    wait(200ms)
    expect tab.bounding_boxes(css(".turn h2")).all(box => is_within(box, window))
    controls = css(".column :is(button, input, .natures dd, .ledger)")
    for index in 0..tab.count(controls) { expect can_reach(tab, controls, index, window) }

    tab.scroll_by(css("canvas"), 0.0, 500.0)
    fixtures = css("main, canvas, .perch, .knot, .reserves, .masthead button, .calendar p")
    expect tab.bounding_boxes(fixtures).all(box => is_within(box, window))
    expect not tab.overflows_horizontally(css("html, .column"))
  }
}

test "held sideways, you can pick a bat to give to, and the next choice starts at the top" {
  tab = open_at(12, :sharing)
  window = turn_sideways(tab, 844, 390)
  heading = tab.bounding_box(css(".turn h2"))
  tab.tap(css(".tag", text: "Mora"))
  for part in ["Give Mora a portion", css("main, .reserves")] {
    expect tab.bounding_boxes(part).all(box => is_within(box, window))
  }

  tab.tap("Give Mora a portion")
  expect tab.texts(css(".reserves dd")) == ["0", "0 of 3"]
  expect tab.bounding_box(css(".turn h2")).y < heading.y
  tab.press("d")
  expect tab.bounding_box(css(".turn h2")).y == heading.y
}

test "held sideways, the keyboard can scroll the panel to what the natures mean" {
  tab = open_at(18, :over)
  window = turn_sideways(tab, 844, 390)
  expect not is_within(tab.bounding_box(css(".natures")), window)
  tab.press_in("Same luck again", "end")
  expect becomes_true(30s, () => is_within(tab.bounding_box(css(".natures")), window))
}

// Presses Tab until the control has the focus and is on the screen, and then Enter.
fn choose_by_keyboard(tab: BrowserTab, control: Str, window: BoundingBox) {
  for _ in 0..40 {
    if not tab.is_focused(control) { tab.press("tab") }
  }

  expect tab.is_focused(control) and tab.bounding_box(control).overlaps(window)
  tab.press("enter")
}

test "in each layout, you can borrow, repay and ask for time by touch or by keyboard" {
  set_time_limit(120s)
  ((width, height), by_touch) = (each((1366, 800), (360, 740), (568, 320)), each(true, false))
  tab = open_script(unfed())
  tab.resize(width, height)
  wait(200ms)
  window = BoundingBox { x: 0.0, y: 0.0, width: F64(width), height: F64(height) }
  for (played, control, outcome) in [
    (unfed(), "Ask Nettle", css(".reply")),
    (unfed(), "Ask Fig", css(".debt")),
    (owing_fig().until(3, :sharing), "Repay Fig", css(".kept")),
    (owing_fig().until(5, :supper), "Ask Fig for one more night", css(".reply")),
  ] {
    story.load(tab, played)
    wait(1s)
    expect not tab.overflows_horizontally(css("html, .column"))
    if by_touch { tab.tap(control) } else { choose_by_keyboard(tab, control, window) }
    wait(200ms)
    expect is_within(tab.bounding_box(outcome), window)
    expect not tab.bounding_box(outcome).overlaps(tab.bounding_box(css(".reserves")))
  }
}

test "held sideways, the list of lenders, the warnings and the list of loans can all be reached" {
  set_time_limit(120s)
  (width, height) = each((844, 390), (568, 320))
  tab = open_script(unfed())
  window = turn_sideways(tab, width, height)
  owing = owing_fig()
  for played in [
    unfed(), owing.until(5, :sharing), owing.until(5, :supper), owing.until(6, :dusk),
    owing.until(7, :over),
  ] {
    story.load(tab, played)
    wait(200ms)
    parts = css(".turn :is(button, .debt, .promise-news, .loans li)")
    for index in 0..tab.count(parts) { expect can_reach(tab, parts, index, window) }
    expect tab.bounding_boxes(css("main, .perch, .owed")).all(box => is_within(box, window))
    expect not tab.overflows_horizontally(css("html, .column"))
  }
}
