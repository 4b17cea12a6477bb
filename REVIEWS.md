# Reviews

## 2027-01-08, at a429912

**No bug found.** Five cases are left for the owner, below.

### What I tried

- **The rules.** I checked 1,500 seasons of mixed random and sensible moves against a separate model of food, hunger, loans and promises, written from README.md. They had 3,865 requests for a loan and 198 for time.
- **The built page,** in Chromium. I played 45 of those seasons by mouse and keyboard, across the three layouts, with a reload every 13 moves. After each move, the food, hearts, debt and answers matched, and so did each ending's loans. I played one more with animation and sound on, though I couldn't listen.
- **Doing things twice.** Double clicks on the panel's buttons in 11 situations, with and without animation, and some double taps. A held Enter, and keys pressed behind a dialog. Giving away 13 portions and taking them all back.
- **Saved work.** Two tabs, a move made during the other tab's animation, a frozen tab, and going Back to a page that had fallen behind. Full storage, which the page warns of, and a save that it can't read.
- **Ten window sizes,** from 320 by 568 to 2560 by 1440, on both sides of each change of layout. I tried no other browser, and no real phone.

### For the owner to decide

I saw each of these in the page. Unless a case says otherwise, roll the safe dice, never feast, give and ask nothing, and beg just when you hold nothing. To open a seed, store `{"seed":N,"moves":[]}` under `season` in the page's local storage, and reload.

1. **You can be caught lying and still get one more night.** Seed 1000000003: borrow from Mora on night 1. On night 4, catch 2, pretend to be hungry and ask for time. One screen says both "Fig caught you lying." and "Mora says: One more night, then." The ticket says that a liar who's caught hears "Not for a liar", but not who has to catch it. README.md chose the lender alone, to keep your roll secret. It's common: of 15,014 such lies on a due night, 70% got the night, and 48% got it though another bat had seen the catch. Is that the patience that you wanted?
2. **A loan can starve its lender, which clears the debt.** Seed 1000001008: give Indigo a portion on night 1, and borrow its only one on night 2. It starves on night 4, and you're told that "nobody holds it against you". If you don't borrow, it lives. A simple sharer could take 12,088 loans of a last portion in 10,000 seasons, and 727 of them killed, two nights later, a lender who would have lived through that night. The game follows its rules here, but README.md called it proved that a loan "never costs its lender a second empty night in a row", which holds only for the night of the loan. I'm correcting those words. Should the rule stay?
3. **A save that can't be read is replaced without a word.** Add a move that the page doesn't know to a saved season, and reload. The page shows night 1 of a new season, and your next move takes the save's place. The old text is kept under `season.unread`, where no player would look. An older page would do this to any season with a loan or a request for time, so it matters if you ever roll the page back. Should the page say so?
4. **The warning before an empty night leaves out tomorrow's storm.** Seed 1000000292: on night 6, supper says "An empty night will leave you with two dice." Night 7 is a storm, as the forecast shows, and you roll one. The storm's own text explains it, but someone who's deciding whether to give away a supper reads the wrong number. Should the warning count the storm?
5. **A loan on the last three nights never has to be repaid,** as README.md says. Seed 1000000009: borrow from Fig on night 16, and never repay. You see the season out, where the hermit starves, and the loan is just "still owed". Should late loans be free?

README.md's other named gap, in seeds under a billion, is real but does little harm. The first six nights' weather settles whether a first risky roll finds food in 27 of its 60 orders. Only old saves have such seeds, and 60,000 new seeds showed no such link.

## 2027-01-08, at 2298d16

**One bug found,** in the ending. Three more cases are left for the owner. I looked where the review above didn't, and its five cases still stand.

### What I tried

- **What came of each gift,** in 20,000 seasons of four styles of play, against a separate model that follows each portion as README.md says. The dice came up fair in the 5,000 that I counted.
- **400 endings** in the built page, in Chromium. The table, the roost's totals and the counts in the thanks matched each season's record. I also sorted the table, moved the slider by keyboard and used "Same luck again".
- **560 neighbors' histories,** opened by touch, against a separate count of gifts, snubs, doubts and lies. All matched.
- **Interruptions.** Two seasons with animation on, resizing or turning the window after each of 145 moves, and opening "How to play" after every fifth. "New season" in the middle of a hunt. Skipping and muting both stop the sounds, which I checked by the notes that the page plays, and not by ear.
- **Unusual settings.** Blocked storage, which the page warns of, windows as small as 320 by 256, high contrast, and shortcuts with Ctrl, Alt or Caps Lock. I tried no other browser, no real phone and no screen reader.

Seeds are opened as the review above says.

### The bug

**The ending doesn't credit a gift that you store after a feast, and then live on.**

- **Input.** Seed 1000002831. Roll the safe dice, feed each beggar in order while you hold two or more, beg when you hold nothing, and feast whenever you can. On night 7 you start with nothing, catch 2, and Cacao gives you a third. Feast: "Eat 2, store 1." On night 8 you catch nothing, nobody feeds you, and you eat the stored portion. Play on to the end.
- **The right answer** is "Cacao spared you 1 empty night.", with a red bead on Cacao's thread to you. README.md says that a bat eats its own food first, and that a gift spared an empty night "if the bat ate it with none of its own food left, that night or later from its store". The feast took your own two portions, so night 8's supper was Cacao's. The same moves without that gift would starve you on night 10.
- **What the page did.** It says "No neighbor ever spared you an empty night.", and Cacao's bead is hollow, for "Extra, or passed on".
- **How often.** That player lost such a credit in 182 of 5,000 seasons, and in 16 of them was told that no neighbor ever spared it. A bead for a gift to a neighbor is wrongly hollow in 1,518 of them.
- **For whoever fixes it.** The model in scene/beads.tests agrees with the page, and a comment in rules/recap.stet suggests that it was meant, since you could have skipped the feast. If the owner wants that reading, it's README.md's rule that has to change.

### For the owner to decide

1. **A gift that kept you alive often isn't shown as saving your life.** Seed 1000000007: roll the safe dice, never feast or give, and beg just when you hold nothing. You're empty on night 1, and Indigo feeds you on night 2, which is your only gift all season. The ending says that the hermit "would have starved on night 3", but only that "Indigo spared you 1 empty night." That follows README.md, where only a gift on the third empty night saves a life. Of 507 such seasons in which you lived and the hermit starved, 304 name nobody as saving your life. Should they?
2. **In high contrast, the dice's faces can't be seen.** With forced colors on, both choices at dusk say "Six faces" beside a blank. The chance of food still shows, so the risky dice just look worse, with no sign that a lucky face pays up to 4. Should the page support that setting?
3. **A crowded thread hides its beads.** Seed 1000002098: take the risky dice just when you have food in store, give Fig all but one portion each night, never feast, and beg when you hold nothing. Your 65 beads to Fig merge into a gold bar, and none of the four that spared it an empty night shows. It takes dozens of gifts to one bat. Is that worth mending?
