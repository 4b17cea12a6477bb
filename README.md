# Supper Among Bats

This is a dice game about sharing bad luck. You're the newcomer in a roost of eight vampire bats, and you have 18 nights to live through. Three empty nights in a row will kill you, and your own hunting often won't be enough. So you feed your neighbors when you're lucky, and hope that they remember it when you're not.

The game is a web page drawn on a 2D canvas. It's written in Stet, whose pages are experimental.

## Run it

You need Stet, and Node 22.15 or later. Run this in the project's top folder, and open the address that it prints.

    stet run --watch

## Play a first night

Each season's luck comes from a number called its seed. To open a given seed, paste this line into the browser's console on the game's page. It replaces any season that you've saved. This one opens seed 255.

    localStorage.setItem("season", '{"seed":255,"moves":[]}'); location.reload()

1. Press **Safe dice: the pasture**. You catch 2 portions, and Mora comes home begging. You saw it catch nothing, so you know that its plea is true.
2. Press **Feed** beside Mora's plea. Mora now counts you as a friend, and the onlookers warm to you.
3. Press **Done sharing**, and then **Eat and sleep**. You eat your other portion, and night 2 begins.

The hearts show how each bat feels about you, and you can pick a bat to see what it remembers. "How to play" on the page has a summary of the rules, and the keys. Sound is off until you turn it on.

## The rules

Each night has a hunt, a round of sharing and a supper. The season ends after night 18, or as soon as you starve.

### Hunting

At dusk you choose the safe dice of the pasture or the risky dice of the forest. A safe die has two faces that pay one portion, and a risky die has one face that pays four. You usually roll three dice.

Only the bats who hunt beside you see your roll, and they don't gossip. Everyone knows of pleas and gifts, but rolls, stores and hunger are private. "Going there too" names the neighbors who are bound for each ground, which is a fair clue to who has food in store.

The forecast shows each night's weather. A balmy night gives each die one more lucky face, and a storm takes one of your dice unless it's your last. By moonlight everyone on your ground sees your roll, and in fog nobody does.

### Sharing

Back at the roost you can give, beg or keep to yourself, but you can't both give and beg on one night.

- **You can give** any portion that you hold to any living neighbor. Your gifts come before anyone else's, and you can take them back until you finish sharing.
- **You can beg,** whether you're hungry or not. A bat that saw you catch something knows that you're lying. Those who didn't see a hunt find a plea suspicious if its bat begged on three of the six nights before.

Then the neighbors make their gifts, the most eager first, until none wants to give. None of them feeds a bat that has been fed that night, or a beggar whom it saw catch something. One that went hungry last night never gives away its last portion.

A bat trusts you more if you feed it, feed another beggar or keep a promise to it. It trusts you less if you lie, beg suspiciously often, break a promise, or keep plenty while it begs in vain. It also counts the portions that it has given you, and it judges the other bats in the same way.

### Supper

You eat one portion, or feast on two for an extra die tomorrow. You can store one more, and the rest spoils. A bat that has food always eats, so you can go hungry by giving your food away, but not by storing it. Without that rule, a loner would hardly need friends.

Each empty night costs you a die, and the third in a row is fatal, as it is for real bats. Any meal clears the count. Before an empty night, you're told that it will kill you, or how many dice it will leave you, counting tomorrow's storm. On night 18, you're told that a first or second one won't kill you.

### Asking for a loan

If you've begged, truthfully or not, and nobody has fed you, you may ask for a loan from one living neighbor who didn't beg. You can ask once a night, before supper, and not while you owe. You can't take the request back. The panel lists whom you can ask, with their hearts and any catch that you saw.

The neighbor gives the first answer that fits, going by its trust before tonight's grudges. Only you hear a refusal.

1. If it saw you catch something tonight, it says "I saw your catch."
2. If its trust is below 0, it says "I don't trust you."
3. If it holds two or more portions, it lends you one.
4. If it holds just one, its trust is 5 or more, and it didn't go hungry last night, it lends you that one and sleeps hungry. **That can cost it its life,** two nights later.
5. Otherwise it says "I have none to spare."

A loan is remembered and counted as a gift that answers your plea. The neighbors make no more gifts after it, and they never borrow.

### Owing

The whole roost hears you promise to repay a loan within the next three nights. Your promise ends in one of four ways.

- **It's kept** by the first portion that you give the lender. That counts as any gift does, and adds 2 more to the lender's trust at once. If you take the gift back, you owe again.
- **It lapses** if the lender starves while you owe, even on the due night, and even if you starve too. Nobody holds that against you.
- **It's broken** if the due night ends with it unpaid and both of you alive, even if that's night 18. The lender's trust falls by 6, and each other living neighbor's by 2. You owe nothing more.
- **It's still owed** if the season ends in any other way while it's open. So a promise that's due after night 18 can't be broken.

While you owe, the panel says whom and by which night, and the cave marks the lender. You have a button to repay whenever you're sharing with food in hand. On the due night, you're warned before you beg, finish sharing or take a supper that you'd survive, and when you're down to your last portion. The next dusk says if the promise broke or lapsed, and a neighbor's history lists the promises that you kept and broke.

### Asking for time

Once you've begged on the due night, you can ask your lender for one more night, even if you were fed or the lender begged too. The warning on begging says so. You can ask once for each promise, before supper, and can't take the request back.

The lender goes only by what it saw of your hunt tonight. Its hearts, its food, your store and its doubts about your plea make no difference.

- If it saw you catch something, it says "Not for a liar." Only you hear that, and it changes nothing.
- Otherwise it says "One more night, then." The whole roost hears, and the next night becomes the due night, even if that's after the season. No food moves, and nobody's trust changes.

So a lie that the lender didn't see gets the extra night too, since a refusal would mean that it knew a roll that it never saw. Any bat that did see still holds the lie against you.

### The ending

The season ends with a web of gifts, which opens with your own threads lit. It has a thread from each giver to each bat it fed, and a bead for each portion. To tell what came of a gift, the game takes it that a bat eats its own food first and then its gifts, oldest first, and stores the next in line. A bat that gives passes on its newest gift first.

- **A red bead** spared an empty night. It was the first portion that its bat ate at some supper, that night or later from its store. So a feast's second portion never counts, but a gift that was stored after a feast may.
- **A star** saved a life, since it came on a third empty night. An earlier gift may have kept you alive too, but the ending only says that it spared you a night.
- **A hollow bead** is any other gift.

The ending also lists your loans, and unmasks each neighbor's nature in a table, with a key to the five natures. It tells you the fate of a hermit who hunted where you did, with your luck and no neighbors. When the hermit comes to supper with just as many portions as you did, it eats as you did. On other nights it feasts just when it holds three or more.

### Saving

The game is saved in the browser after each move, and a saved season comes back just as it was played. From your first move until the ending, "New season" asks before it starts over.

If the save can't be read, the page starts a new season and says so at the top of the window. The notice and the save stay until you move or start another season. A tab that already has a season on the screen just goes on with it, and says nothing.

## What's proved

These hold for every seed and every run of moves.

- **Sharing never creates or loses food.** Each living bat gets just what it rolled, with the dice that it has the strength for. Each gift moves one whole portion, the neighbors take nothing from you, and every portion is held, eaten or spoiled as "Supper" says. In every weather, the safe die misses less and the risky die pays more on average.
- **A bat dies on exactly its third empty night in a row,** and the dead take no part. The nights and the season run as the rules say, and you can give or beg just when they say. You always have a move, and one that isn't allowed changes nothing.
- **Each neighbor decides from its own nature, memory, food and hunger alone,** and its gifts keep to the order and the limits under "Sharing". It remembers each of the deeds listed there that it saw, once, and no others. Other things being equal, a good deed never makes it less eager to feed a bat, and a bad one never makes it more eager.
- **Each loan moves one portion and opens one promise, which ends exactly once,** as "Owing" says. You can ask for a loan or for time just when the rules say, and the answer does just what they say. Nothing else opens a promise or gives it more time. A refusal changes nothing, and is forgotten after supper.
- **Nobody learns your roll unless it saw you hunt.** A roll that a bat didn't see leaves no trace in its memory. That doesn't hide what can be guessed, since your gifts show that you had food, and an answer about a loan can tell you what a neighbor holds.
- **The ending's counts are true.** The web has one bead for each gift, on the right thread, and marks just the bats that starved. Every gift, lie and loan is counted, and each night on which a credited gift came to you is counted once, with its true giver. If no food passed to or from you, the hermit's fate is yours.
- **A gift to a bat with no food is credited,** if that bat gave nothing away later that night. It then saved a life just if that would have been a third empty night, and no other gift saves one. A gift to a bat that had food can only be credited if that bat stored food that night, and caught nothing on a later one.

The proofs say what a move does if it finishes, and they assume that a roll of the dice always does. season.stet, roost.stet and lending.stet are also proved to trip none of their own guards. Any other guard that's left, such as one on a sum, is checked at run time.

## What's only tested

- **Luck.** The tests check that the dice are fair, that each bat has its own luck each night, and that the forecast tells you nothing of it. They also check that who sees you doesn't depend on your roll, and that the neighbors live the same season if only your unseen rolls differ.
- **Trust.** How much each deed wins or loses, apart from promises, and how much it takes to be fed, are compared with a plain model. So it isn't proved that a neighbor ever feeds you, or that the trust behind a loan is the right amount. How natures and old friends are dealt, and how each nature hunts and lies, are only tested too.
- **The rest of the ending.** Plain models check just which gifts are credited, and the hermit of a season in which you gave or were fed.
- **Saving.** Some 4,000 saves are compared with how they first played out. Damaged saves and taking back a gift are only tested too.
- **All that the page shows.** Its words and faces are compared with what you could have seen, and each warning about tomorrow's dice is played out. The layouts, the beads' places and forced colors are measured, in Chromium alone. The tests check which sounds are cued, but nobody has listened to them.
- **The balance.** Over 5,000 seasons each, simple players who never borrow survived 45% by keeping to themselves, 47% by begging every night, 56% by begging honestly, and 80% by sharing as well. The tests play 200 in each style.

## Screens and limits

A phone counts as held sideways if its window is under 500 pixels tall and at least 560 wide. The page then doesn't scroll. The cave is on the left, and the panel scrolls beside it, with your food and empty nights pinned at its top. On any phone, you pick a bat to give it a present.

With forced colors on, the words take your theme's colors, and tonight is highlighted in the forecast. The canvas, the dice's faces, the drops of food, the hearts in the cave and the web's key keep their own colors.

In the web, each thread and bead keeps clear of the other six bats' portraits. On a lit thread, each red bead and star has a place of its own, clear of the words, and the hollow ones crowd together to make room. If there's still none, it hangs beside its thread, and the beads may shrink.

The game has two known limits.

- The beads leave a fixed room for the web's words, so a much wider font may put a name over a bead.
- With a seed under a billion, such as the one in the example, the forecast can give away your first roll. Those seeds keep their luck so that old saves still replay, and no new season draws one.

## The code

Run both of these before you commit. The tests need Chromium.

    stet prove --thorough
    stet test --thorough --scripts

The page is all in site/src.

- **rules/** is the game, with no vars or views. Start at season.stet, which plays your moves. roost.stet carries out the bats' choices, and mind.stet makes them. promises.stet has the terms of a loan, and lending.stet has the whole life of its promise. recap.stet looks back on a season. A gift's `Worth` is what it meant when it was given, and its `Upshot` is what came of it.
- **game.stet, playback.stet and hindsight.stet** hold the page's state.
- **advice.stet, news.stet, standing.stet and epilogue.stet** work out what the page says before a choice, after one, about a neighbor and at the end. **views/** has the markup, with its labels and fixed text.
- **scene/** turns a season into a frame of plain data, and **paint/** draws that on the canvas. scene/web.stet makes the threads, and scene/stringing.stet places their beads. `Layout.words`, in scene/layout.stet, has to match views/knots.css.

A save holds only a seed and your moves. So a change to the deal, the dice or a neighbor's choices has to leave the seeds that are already in use as they are, which rules/saves.tests checks.

Some code looks like a copy, but is there to check the game. Keep it apart from what it checks, since one slip would otherwise change both. That goes for every `spec fn`, including `Promise.term`, `net_gain` and all of rules/memory.stet and rules/diary.stet. It also goes for the tests' plain models, such as `Pantry` in scene/beads.tests, and for the moves and digests in rules/saves.tests. The lemmas are in rules/proofs/.

Each file of tests is named for its subject. Loans have asking_for_a_loan.tests, owing.tests and asking_for_time.tests, once in rules/ and once for the page. A test holds a played season as a `Script`, from rules/script.tests, and rules/players.tests has players that play one out. Most page tests share the season in story.tests, and most tests of loans share the one in rules/figs_loan.tests. test/high_contrast.mjs, at the top of the project, is a Node script, since Stet's page tests can't turn forced colors on.

The page uses Stet's look, icons, dialog, tooltips, shortcuts and data table. A neighbor's history and the key to the natures aren't hover cards or tooltips, since they have to stay open and work by touch. The bats that you can ask are buttons and not a menu, so that their hearts and catches stay in sight, and the ending's loans are sentences and not a table.
