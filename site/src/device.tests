import test_tabs { BoundingBox, BrowserTab, css, wait }
import ./story { open_at }

with test_tabs

fn is_within(inner: BoundingBox, outer: BoundingBox) -> Bool {
  inner.x >= outer.x
    and inner.y >= outer.y
    and inner.x + inner.width <= outer.x + outer.width
    and inner.y + inner.height <= outer.y + outer.height
}

// Returns the window's box.
fn turn_sideways(tab: BrowserTab, width: Int, height: Int) -> BoundingBox {
  tab.resize(width, height)
  wait(200ms)
  BoundingBox { x: 0.0, y: 0.0, width: F64(width), height: F64(height) }
}

test "a phone held sideways shows the bats, your catch, your reserves and your moves" {
  (move, outcome) = each(
    ("Feed Pico", "You gave Pico a portion."),
    ("Feed Luna", "You gave Luna a portion."),
    ("Keep to yourself", "Mora fed you"),
    ("Pretend to be hungry", "caught you lying."),
  )
  tab = open_at(12, :sharing)
  window = turn_sideways(tab, 844, 390)
  expect tab.texts(css(".reserves dd, .turn h2")) == ["1", "0 of 3", "You caught 1 portion"]
  expect tab.count(css(".perch")) == 8
  for part in [css("canvas, .perch, .reserves, .turn h2"), move] {
    expect tab.bounding_boxes(part).all(box => is_within(box, window))
  }

  tab.tap(move)
  expect tab.has_text(css(".turn"), outcome)
}
