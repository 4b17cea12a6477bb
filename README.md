# Supper Among Bats

A dice game about sharing bad luck. You're the newcomer in a roost of eight vampire bats, with 18 nights to live through. It's a web page drawn on a 2D canvas, and written in Stet, whose pages are experimental.

    stet run --watch    # serves the page, and prints its address
    stet test --scripts # needs Node 22.15 or later, and Chromium
    stet prove

To open a given seed, run this in the browser's console on the game's page. It replaces your saved season.

    localStorage.setItem("season", '{"seed":255,"moves":[]}'); location.reload()

## How to play

1. **At dusk,** roll the safe dice or the risky ones. Only the bats who hunt beside you see your roll.
2. **Back at the roost,** feed the neighbors who beg, keep to yourself, or beg, hungry or not. Pick a bat to see what it remembers about you.
3. **At supper,** eat one portion, or feast on two for an extra die. You can store one more, and the rest spoils.

If you have no supper, you're warned of how many dice an empty night will leave you, counting tomorrow's storm, or that it will kill you. On night 18, a first or second empty night costs nothing, and the warning says so.

If you beg and nobody comes, you can ask for a loan, as the next section says.

When the season ends, a web of gifts opens on your threads to show who kept you alive, and each thread and bead keeps clear of the other six bats' portraits. On a lit thread, each bead that spared a night or saved a life has a place of its own, and the hollow ones crowd together to make room. If there's still none, it hangs beside its thread, and the beads may shrink. The beads leave a fixed room for the web's words, so a much wider font may put a name over a bead. A table unmasks each neighbor's nature, and a key below it says what the five natures mean. From your first move until then, "New season" asks before it starts over. "How to play" on the page has the weather and the keys. The game is saved in the browser after each move, and sound is off until you turn it on.

If the saved season can't be read, the page starts a new one, and says so at the top of the window until you move or start another season. Until then, the save is left as it was. A tab that already has a season on the screen just goes on with it.

On a phone held sideways, which is any window under 500 pixels tall and at least 560 wide, the page doesn't scroll. The cave is on the left, and the panel scrolls beside it, with your food and empty nights pinned at its top. As on an upright phone, you pick a bat to give it a present.

With forced colors on, the words take your theme's colors, dark or light. The canvas, the dice's faces, the drops of food, the hearts in the cave and the web's key keep their own, and tonight is highlighted in the forecast.

## Borrowing a supper

If you've begged, truthfully or not, and nobody has fed you, you may ask for a loan from one living neighbor who didn't beg. You can ask once a night, before supper, and not while you have a promise open. You can't take it back. The panel lists whom you can ask, with their hearts and any catch that you saw.

The neighbor gives the first answer that fits, by its trust before tonight's grudges. Only you hear a refusal.

1. It saw you catch something tonight: "I saw your catch."
2. Its trust is below 0: "I don't trust you."
3. It holds two or more portions: it lends you one.
4. It holds just one, its trust is 5 or more, and it didn't go hungry last night: it lends you that, and sleeps hungry.
5. Otherwise: "I have none to spare."

A loan is a gift that answers your plea, and is remembered and counted as one. The neighbors make no more gifts after it, and never borrow. The whole roost hears you promise to repay within the next three nights, and that ends in one of four ways.

- **Kept.** The first portion that you give the lender repays it. It counts as a favor or a present, and adds 2 more to the lender's trust at once. Taking it back reopens the promise.
- **Lapsed.** The lender starves while it's open, even on the due night. Nobody holds it against you.
- **Broken.** The due night ends with it unpaid and both of you alive, even if that's night 18. The lender's trust falls by 6, and each other living neighbor's by 2. You owe nothing more.
- **Still owed.** Otherwise, the season ends while it's open.

While you owe, the panel says whom and by which night, the cave marks the lender, and you have a button to repay when you're sharing with food in hand. On the due night, the choices that would break the promise warn you, and the next dusk says if it broke or lapsed. A neighbor's history lists the promises that you kept and broke, and the ending lists each loan.

## Asking for one more night

On the due night, once you've begged, you can ask your lender for one more night before supper, whether or not anyone fed you, and even if it begged too. You can ask once for each promise, and can't take it back. Until you have, the due night's warning on begging says that you can.

The lender goes by what it saw of your hunt tonight, and not by its hearts or its food.

- **It saw you catch something:** "Not for a liar." Only you hear that, and it changes nothing.
- **Otherwise:** "One more night, then." The whole roost hears, and the promise is due a night later, which may be after the season ends. No food moves, and nobody's trust changes.

The promise then ends in one of the same four ways, by its new night. The panel, the warnings and the ending all go by that night, and you still can't borrow while you owe.

**A lie that the lender didn't see gets the extra night too,** even if another bat caught you in it. To the lender it looks just like a failed hunt, and a refusal would mean that it knew a roll that it never saw. Those who did see still hold the lie against you.

## Where the brief was silent

- The three fatal nights are three **in a row**, as they are for real bats. Each costs a die, and any meal clears them.
- A bat with food at supper always eats. You can go hungry by giving yours away, but not by storing it. If it could store its only portion, a loner who played perfectly would survive about 89% of seasons, against 56% now, and would hardly need friends.
- At dusk, "Going there too" names the neighbors who are bound for each ground. It's a fair clue to who has food in store, and tells nobody your roll.
- Pleas and gifts are public. Rolls, stores and hunger aren't, and witnesses don't gossip, since that would give your roll away.
- You can't both give and beg on one night. Your gifts come before anyone else's, and you can take them back until you finish sharing.
- A plea is suspicious to those who didn't see the hunt, if the bat begged on three of the six nights before.
- The season ends early if you starve.
- A loan on one of the last three nights is due after the season ends, so it can't be broken. Nor can one that's put off on night 18. If you and your lender starve on the same night, the promise lapses.
- On the due night, begging, finishing your sharing and each supper that you'd survive all warn you. So does a note beside the button to repay, when you're down to your last portion.
- If you catch nothing and beg with a portion in store, your hunt still failed, so your lender gives you one more night. It does so even if it finds your plea suspicious.
- Every bat eats its own food first and then its gifts, oldest first, and stores the next in line. A feast eats the first two. A bat that gives passes on its newest gift first.
- A gift spared an empty night just if it was the first portion that its bat ate at some supper, that night or later from its store. So a feast's second portion never did, but a gift that was stored after a feast may have.
- Only a gift on a third empty night is said to save your life. **An earlier gift may have kept you alive too,** since without it a later empty night could have been your third. The ending only says that such a gift spared you an empty night.
- The ending's hermit hunts where you did, with your luck and no neighbors. When it comes to supper with just as many portions as you came with, it eats as you did. On other nights it feasts just when it holds three or more.

## The rules that it keeps

What's proved holds for every seed and every run of moves. A bat's *mind* is its nature and all that it remembers, and its *reserves* are its food and its hunger. The *record* is the game's true account of each night, from which the ending is made.

**Food moves in whole portions, and sharing never creates or loses any.**
- Proved: Each living bat rolls the dice that it has the strength for, on the ground that it chose, and is credited with just what it rolled. In sharing, each bat's food changes by just the gifts on record, one portion each. Supper eats and stores what "How to play" says. Every portion caught is held, eaten or spoiled. In every weather the safe die has fewer blank faces, and the risky die pays more on average.
- Only tested: That the dice are fair, that each bat has its own luck each night, and that the forecast tells you nothing of it.
- One exception: In a saved season whose seed is under a billion, the forecast can give away your first roll. Those keep their luck so that they still replay, and no new season gets such a seed.

**Three empty nights are fatal.**
- Proved: A night is one hunt, one round of sharing and one supper for each living bat. A bat dies at supper exactly when it has no food and has had two empty nights in a row. The dead don't hunt, beg, give or get fed. The season ends just when you starve or finish night 18, and until then you have a move. While sharing, you may give what you hold to any living neighbor, or beg if you haven't given. A move that the rules don't allow changes nothing.

**Each bat decides whom to feed from its own reserves and remembered dealings.**
- Proved: A neighbor decides where to hunt, whether to beg and whom to feed from its own mind and reserves alone. Loans aside, the neighbor who's most eager to give goes first, and sharing goes on until none wants to give. Their sharing takes nothing from you, and a neighbor that went hungry last night never gives away its last portion. No neighbor feeds a bat that has been fed that night, or a beggar whom it saw catch something.
- Proved: A bat remembers each good or bad deed that it saw, once, and no others. The good deeds are feeding it, feeding another beggar and keeping a promise to it. The bad ones are lying, begging suspiciously often, keeping plenty while it begged in vain, and breaking a promise. It also counts the portions that it has given. Other things being equal, a good deed never makes it less eager to feed a bat, and a bad one never makes it more eager.
- Only tested: How much trust each deed wins or loses, apart from promises, and how much trust it takes to be fed, against a plain model. So it isn't proved that a neighbor ever feeds you, or that the trust behind a loan is the right amount. Also only tested are which ground each nature picks, when the scrounger dares to lie, and how natures and old friends are dealt.

**Each loan moves one portion and opens one promise, which ends exactly once.**
- Proved: You can ask just when "Borrowing a supper" says. The answer is the first of its five that fits, and comes from that neighbor's own mind and reserves alone. A loan is one gift on record, with none after it that night. A lender that went hungry last night keeps a portion for its own supper. A refusal leaves all the food, the minds and the record as they were, and is forgotten after supper.
- Proved: Only a loan opens a promise, and you never have two open. It's kept, lapses or breaks just as that section says, by its new night if it has one, and how it ended never changes. It only breaks after three whole nights on which you gave the lender nothing, or four if it was put off. Its end changes each neighbor's trust by just the amounts given there. The ending's list has each promise that ended, and then any that's open as still owed.
- Only tested: That a season in which you never ask plays out as it did before there were loans, by the 2,000 saves below.
- Not ruled out: A loan can cost its lender its life. One that lends its only portion sleeps hungry, and may starve two nights later because of it.

**A promise is put off once at most, by one night.**
- Proved: You can ask for time just when "Asking for one more night" says, and nothing else puts a promise off. The lender agrees just if you caught nothing or it didn't see your hunt. Asking leaves all the food, the minds and the record as they were. A refusal leaves the promise as it was too, and is forgotten after supper.
- Only tested: That a season in which you never ask for time plays out as it did before you could, by the first 3,000 saves below.

**Nobody learns your true roll unless it saw you hunt.**
- Proved: A bat knows another's catch just if they hunted in the same patch of the same ground. A roll that it didn't see leaves no trace in its mind, which depends only on its nature, whom it knew before the season, the catches that it saw, and the pleas, gifts, deaths and promises that everyone knows of.
- Only tested: That a bat's patch doesn't depend on its roll. That the neighbors' whole season, gift for gift, is the same if only your unseen rolls differ.
- Not hidden: What can be guessed from what a bat does. Your gifts show that you had food, a neighbor that sets off for the forest probably has some in store, and the answer when you ask for a loan can tell you what a neighbor holds.

**The ending shows which friendships kept you alive.**
- Proved: The record marks a plea as honest just if the bat had no food. If a bat got a gift while it had nothing, and gave nothing away later that night, the ending says that the gift spared it an empty night, or saved its life if it had had two in a row. No gift saves a life unless its receiver had nothing after two empty nights. A gift to a bat that had food can only spare a night if that bat stored food that night, and caught nothing on a later one. The record says just who feasted and who stored.
- Proved: The ending counts each night on which you got a gift that spared you or saved your life, once and with its true giver, and counts no other. The web has one thread from each giver to each bat it fed, with one bead for each of those portions, and marks just the bats that starved as dead. The counts of gifts and lies match the record.
- Proved: If no food passed to or from you all season, the hermit's fate is yours, to the night.
- Only tested: That a gift is credited just if it was the first portion that its bat ate at some supper, against a model that follows each portion as it's passed on, stored or feasted on. So are the hermit's suppers and fate in a season when you gave or were fed, against a plain model, and the words, table and picture that are made from all of this.

**A warning's number of dice is the number that you then roll.**
- Only tested: The warning before an empty night is read from the page, while sharing and at supper, and then played out, for each count of empty nights before each kind of weather, and on the last night. So is a feast's extra die.

**A saved season comes back just as it was played.**
- It has the same weather, neighbors, rolls, pleas, gifts and deaths. A save holds only a seed and your moves, so a change to the deal, the dice or a neighbor's choices has to leave the seeds that are already in use as they are.
- Only tested: 2,000 saves, half with older seeds and half with new ones, are compared with digests of how they first played out, and so are 1,000 in which you ask for loans, and 1,000 in which you ask for time as well. Two more are loaded into the page from their stored text, and some twenty damaged ones get the notice.

**Where the proofs stop.** They cover rules/ and the making of the web in scene/web.stet. They say what a move does if it finishes, and assume that a roll of the dice always finishes. season.stet and roost.stet are also proved to trip none of their own guards. Any other guard that's left, such as one on a sum, is checked at run time.

Saving and taking back a gift are only tested, and so is all that the page shows. The news, the advice on pleas and the bats' faces are compared with what you could have seen, over 600 seasons, of which 400 are a borrower's, and the panel is read back through two. All 56 threads are measured against the portraits in both layouts, and filled with as many red beads and stars as a season allows, none of which may touch another, a portrait or any words. Forced colors are tried in Chromium's own dark and light themes, by measuring screenshots. Each phase is tried on four phones held sideways, in Chromium. Borrowing, repaying and asking for time are tried by touch and by keyboard in all three layouts. The balance is only tested too. The tests play 200 seasons in each style. Over 5,000 each, simple players who never borrow survived 45% by keeping to themselves, 47% by begging every night, 56% by begging honestly, and 80% by sharing as well. The tests check which sounds are cued, but nobody has listened to them.

## The code

The page is all in site/src.

- rules/ is the game, with no vars or views. Start at season.stet. A season is replayed from its seed and your moves, and saves.tests checks that it still comes back as it was played.
- rules/memory.stet says what each bat ought to remember, and rules/diary.stet what the record has to say about you. They're only for the proofs, so keep them apart from the code that they check. The lemmas are in rules/proofs/.
- scene/ turns a season into a frame of plain data, and paint/ draws that on the canvas. scene/stringing.stet places the beads, and keeps them from under the page's words, whose room is given in scene/layout.stet.
- game.stet, playback.stet and hindsight.stet hold the page's state. advice.stet, news.stet and standing.stet have its words, and views/ has its markup.
- Most page tests share the season in story.tests, and those of loans write theirs out with rules/script.tests. knowledge.tests follows many others, and scene/beads.tests has the model of what came of each gift.

test/high_contrast.mjs, at the top of the project, is a Node script, since Stet's page tests can't turn forced colors on.

The page uses Stet's look, icons, dialog, tooltips, shortcuts and data table. A neighbor's history is a panel and not a hover card, since it has to stay open while you choose, and work by touch. The key to the natures is plain text and not tooltips, so that it needs no pointer. The bats that you can ask are buttons and not a menu, so that their hearts and catches are in sight while you choose, and the ending's loans are sentences and not a table.
