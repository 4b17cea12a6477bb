import ../rules/players { Style, play_out }
import ../story

test "after five nights of the story, the web has just the gifts made so far" {
  web = weave(story.until(18, :over).game.roost.past[..5], :wide, 0)
  expect web.threads.map(it => (it.from, it.to, it.beads.size))
    == [(0, 2, 2), (1, 7, 1), (2, 0, 1), (3, 5, 1), (7, 1, 1), (7, 2, 1)]
  expect web.threads.count(it => it.is_lit) == 2 and web.knots.all(it => it.is_alive)
}

test "every gift is one bead, on a thread from its giver to its receiver" (
  seed: Int,
  style: Style,
  stage: Layout,
) {
  roost = play_out(seed, style).game.roost
  web = weave(roost.past, stage, 0)
  expect web.threads.sum(it => it.beads.size) == roost.past.sum(it => it.gifts.size)
  expect web.knots.filter(it => it.is_alive).map(it => it.bat) == roost.living()
  for thread in web.threads {
    expect thread.path.from == web.knots[thread.from].at
      and thread.path.to == web.knots[thread.to].at
  }
}

test "a supper that its receiver passed on didn't spare it an empty night" {
  // On night 13, Cacao gives Pico a present. Pico passes it to Mora, who is dying, and sleeps
  // hungry.
  nights = play_out(10132, :loner).game.roost.past[..13]
  expect nights[12].gifts[3..].map(it => (it.from, it.to)) == [(5, 3), (3, 2)]
  threads = weave(nights, :wide, 0).threads
  expect threads.first_where(it => it.from == 5 and it.to == 3)?.beads.last()?.upshot
    == :no_difference
  expect threads.first_where(it => it.from == 3 and it.to == 2)?.beads.last()?.upshot == :saved_life
}
