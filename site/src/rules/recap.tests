import ../story
import ./players { play_out }

test "the story's gifts, lies and rescues are all counted" {
  nights = story.season_at(18, :over).roost.past
  expect gifts_between(nights, you, 2) == [:supper, :supper, :extra, :extra]
  expect gifts_between(nights, 7, you) == [:life] and gifts_between(nights, you, 7).is_empty()
  expect bats.all.map(bat => false_pleas(nights, bat)) == [0, 0, 5, 0, 0, 0, 0, 0]
  expect rescues(nights).map(it => (it.night + 1, it.giver, it.saved_life))
    == [(5, 2, false), (11, 2, false), (17, 7, true)]
}

test "a hermit meets the same fate as a loner whom nobody fed" (seed: Int) {
  game = play_out(seed, :loner).0
  expect night_a_hermit_starves(game) == game.roost.past.find_where(it => it.deaths.has(you))
}
