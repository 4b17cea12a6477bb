# Supper Among Bats

A dice game about sharing bad luck. You're the newcomer in a roost of eight vampire bats, with 18 nights to live through. It's a web page drawn on a 2D canvas, and written in Stet, whose pages are experimental.

    stet run --watch    # serves the page, and prints its address
    stet test           # needs Node 22.15 or later, and Chromium
    stet prove

## How to play

1. **At dusk,** roll the safe dice or the risky ones. Only the bats who hunt beside you see your roll.
2. **Back at the roost,** feed the neighbors who beg, keep to yourself, or beg, hungry or not. Pick a bat to see what it remembers about you.
3. **At supper,** eat one portion, or feast on two for an extra die. You can store one more, and the rest spoils.

When the season ends, a web of gifts shows who kept you alive, and the roost's scrounger is unmasked. "How to play" on the page has the weather and the keys. The game is saved in the browser after each move, and sound is off until you turn it on.

## Where the brief was silent

- The three fatal nights are three **in a row**, as they are for real bats. Each costs a die, and any meal clears them.
- A bat with food at supper always eats. You can go hungry by giving yours away, but not by storing it.
- Pleas and gifts are public. Rolls, stores and hunger aren't, and witnesses don't gossip, since that would give your roll away.
- You can't both give and beg on one night. Your gifts come before anyone else's, and you can take them back until you finish sharing.
- A plea is suspicious to those who didn't see the hunt, if the bat begged on three of the six nights before.
- The season ends early if you starve.

## The rules that it keeps

| Rule | Proved | Only tested |
|-|-|-|
| Food moves in whole portions, and sharing never creates or loses any. | A gift takes one portion from its giver, adds one to its receiver, and touches nobody else. No sharing move changes the roost's total. Every portion caught is held, eaten or spoiled. | That each bat is credited with just what it rolled, and that the record of gifts matches the food that moved. |
| Three empty nights are fatal. | A bat dies at supper exactly when it has no food and has had two empty nights in a row. | That every living bat has one supper a night, and that the dead take no further part. |
| Each bat decides whom to feed from its own reserves and remembered dealings. | The offer that's picked for each of the neighbors' gifts is what its giver chose from its own mind and body alone. The neighbors' sharing takes nothing from you, and never costs a hungry bat its supper. No neighbor chooses to feed a beggar whom it saw catch something that night. | What's remembered, and how favors, lies, doubts and snubs sway the choice. |
| Nobody learns your true roll unless it saw you hunt. | A bat holds a note of another's catch tonight only if they hunted in the same patch. Changing a roll doesn't change what a bat in any other patch sees. | That your roll leaves no other trace in the mind of a bat that didn't see it. |

It's also proved that in every weather the safe die has fewer blank faces, and the risky die pays more on average.

All that the page shows is only tested: the odds, the advice, the animations, the web and its totals. So is the balance. Over 200 seasons each, simple players survive about 4 in 10 by keeping to themselves, 4 in 10 by begging every night, 5 in 10 by begging honestly, and 8 in 10 by sharing as well. The tests check which sounds are cued, but nobody has listened to them.

## The code

It's all in site/src.

- rules/ is the game, with no vars or views. Start at season.stet. A season is replayed from its seed and your moves, so a change to the rules also changes a saved game.
- scene/ turns a season into a frame of plain data, and paint/ draws that on the canvas.
- game.stet, playback.stet and hindsight.stet hold the page's state. advice.stet, news.stet and standing.stet have its words, and views/ has its markup.
- The page tests share the season in story.tests.

The page uses Stet's look, icons, dialog, tooltips, shortcuts and data table. A neighbor's history is a panel and not a hover card, since it has to stay open while you choose, and work by touch.
