import ../rules/players { Style, play_out }
import ../story

test "after five nights of the story, the web has just the gifts made so far" {
  web = weave(story.season_at(18, :over).roost.past[..5], :wide, 0)
  expect web.threads.map(it => (it.from, it.to, it.beads.size))
    == [(0, 2, 2), (1, 7, 1), (2, 0, 1), (3, 5, 1), (7, 1, 1), (7, 2, 1)]
  expect web.threads.count(it => web.is_lit(it)) == 2 and web.knots.all(it => it.is_alive)
}

test "every gift is one bead, on a thread from its giver to its receiver" (
  seed: Int,
  style: Style,
  stage: Layout,
) {
  roost = play_out(seed, style).0.roost
  web = weave(roost.past, stage, 0)
  expect web.threads.sum(it => it.beads.size) == roost.past.sum(it => it.gifts.size)
  expect web.knots.filter(it => it.is_alive).map(it => it.bat) == roost.living()
  for thread in web.threads {
    expect thread.path.from == web.knots[thread.from].at
      and thread.path.to == web.knots[thread.to].at
  }
}
