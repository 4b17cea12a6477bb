// Your reserves, and the choice that's in front of you.
import ../game
import ../playback
import ../rules/bats { you }
import ../rules/body { Body, fatal_empty_nights }
import ../rules/season { Move, night_count }
import ./debt { Debt }
import ./dusk { Dusk }
import ./ending { Ending }
import ./parts { Drops }
import ./sharing { Sharing }
import ./supper { Supper }

pub view Panel() {
  // The focus comes here when the button that had it goes.
  <section class="sheet turn" tabindex="-1" aria-label="Your turn" aria-live="polite">
    if game.shown.phase == :dusk and game.shown.night() == 0 {
      <Welcome/>
    } else if game.shown.phase != :over {
      <Reserves own={game.shown.roost.body(you)}/>
      <Debt now={game.shown}/>
    }
    if playback.awaited is some(scene) {
      <h2 class="waiting">{caption(scene.move)}</h2>
    } else {
      match game.now.phase {
        :dusk => <Dusk now={game.now}/>
        :sharing => <Sharing now={game.now}/>
        :supper => <Supper now={game.now}/>
        :over => <Ending now={game.now}/>
      }
    }
  </section>
}

table caption(move: Move) -> Str {
  :hunt(:pasture)     => "Out over the pasture…"
  :hunt(:forest)      => "Deep into the forest…"
  :beg                => "You call into the dark…"
  :give(_) or :settle => "The roost settles…"
  :ask(_)             => "You turn to a neighbor…"
  :ask_for_time       => "You turn to your lender…"
  :sup(_)             => "The day goes by…"
}

view Welcome() {
  <p class="welcome">
    "You're the golden bat, new to this roost, with {night_count} nights ahead. "
    <strong>"Three empty nights in a row will kill you."</strong>
    " Share when you're lucky, and your neighbors may feed you when you're not."
  </p>
}

view Reserves(own: Body) {
  <dl class="reserves">
    <div><dt class="caption">"Your food"</dt><dd>"{own.food}" <Drops count={own.food}/></dd></div>
    <div class.peril={own.empty_nights > 0}>
      <dt class="caption">"Empty nights"</dt>
      <dd>"{own.empty_nights} of {fatal_empty_nights}"</dd>
    </div>
  </dl>
}
