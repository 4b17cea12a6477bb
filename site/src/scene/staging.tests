test "the season opens at twilight, with eight bats hanging clear of each other" {
  stage = each(Layout.all)
  frame = at_rest(Season(1), stage)
  expect frame.light == twilight and frame.actors.size == 8
  for actor in frame.actors {
    expect actor.mood == :calm and 50.0 < actor.at.x < stage.width - 50.0
    expect frame.actors.count(it => (it.at.x - actor.at.x).hypot(it.at.y - actor.at.y) < 100.0) == 1
  }
}
