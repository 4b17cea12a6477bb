// How the season ended, and whom you have to thank.
import ../epilogue
import ../game
import ../rules/recap
import ../rules/season { Season }

pub view Ending(now: Season) {
  live loans = recap.loans(now)

  <h2>{epilogue.headline(now)}</h2>
  <p class="thanks">{epilogue.thanks(now)}</p>
  <p class="hermit">{epilogue.hermit(now)}</p>
  if not @loans.is_empty() {
    <ul class="loans" aria-label="Your loans">
      for loan in @loans key loan.promise.night { <li>{epilogue.account(loan)}</li> }
    </ul>
  }
  <div class="row">
    <button type="button" class="primary" on.click={game.start_new_season()}>
      "Another season"
    </button>
    <button type="button" on.click={game.restart_season()}>"Same luck again"</button>
  </div>
}
