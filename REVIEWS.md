# Reviews

## 2027-01-08, at a429912

**No bug found.** Five cases are left for the owner, below.

### What I tried

- **The rules.** I checked 1,500 seasons of mixed random and sensible moves against a separate model of food, hunger, loans and promises, written from README.md. They had 3,865 requests for a loan and 198 for time.
- **The built page,** in Chromium. I played 45 of those seasons by mouse and keyboard, across the three layouts, with a reload every 13 moves. After each move, the food, hearts, debt and answers matched, and so did each ending's loans. I played one more with animation and sound on, though I couldn't listen.
- **Doing things twice.** Double clicks on the panel's buttons in 11 situations, with and without animation, and some double taps. A held Enter, and keys pressed behind a dialog. Giving away 13 portions and taking them all back.
- **Saved work.** Two tabs, a move made during the other tab's animation, a frozen tab, and going Back to a page that had fallen behind. Full storage, which the page warns of, and a save that it can't read.
- **Ten window sizes,** from 320 by 568 to 2560 by 1440, on both sides of each change of layout. I tried no other browser, and no real phone.

### For the owner to decide

I saw each of these in the page. Unless a case says otherwise, roll the safe dice, never feast, give and ask nothing, and beg just when you hold nothing. To open a seed, store `{"seed":N,"moves":[]}` under `season` in the page's local storage, and reload.

1. **You can be caught lying and still get one more night.** Seed 1000000003: borrow from Mora on night 1. On night 4, catch 2, pretend to be hungry and ask for time. One screen says both "Fig caught you lying." and "Mora says: One more night, then." The ticket says that a liar who's caught hears "Not for a liar", but not who has to catch it. README.md chose the lender alone, to keep your roll secret. It's common: of 15,014 such lies on a due night, 70% got the night, and 48% got it though another bat had seen the catch. Is that the patience that you wanted?
2. **A loan can starve its lender, which clears the debt.** Seed 1000001008: give Indigo a portion on night 1, and borrow its only one on night 2. It starves on night 4, and you're told that "nobody holds it against you". If you don't borrow, it lives. A simple sharer could take 12,088 loans of a last portion in 10,000 seasons, and 727 of them killed, two nights later, a lender who would have lived through that night. The game follows its rules here, but README.md called it proved that a loan "never costs its lender a second empty night in a row", which holds only for the night of the loan. I'm correcting those words. Should the rule stay?
3. **A save that can't be read is replaced without a word.** Add a move that the page doesn't know to a saved season, and reload. The page shows night 1 of a new season, and your next move takes the save's place. The old text is kept under `season.unread`, where no player would look. An older page would do this to any season with a loan or a request for time, so it matters if you ever roll the page back. Should the page say so?
4. **The warning before an empty night leaves out tomorrow's storm.** Seed 1000000292: on night 6, supper says "An empty night will leave you with two dice." Night 7 is a storm, as the forecast shows, and you roll one. The storm's own text explains it, but someone who's deciding whether to give away a supper reads the wrong number. Should the warning count the storm?
5. **A loan on the last three nights never has to be repaid,** as README.md says. Seed 1000000009: borrow from Fig on night 16, and never repay. You see the season out, where the hermit starves, and the loan is just "still owed". Should late loans be free?

README.md's other named gap, in seeds under a billion, is real but does little harm. The first six nights' weather settles whether a first risky roll finds food in 27 of its 60 orders. Only old saves have such seeds, and 60,000 new seeds showed no such link.
