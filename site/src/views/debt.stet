// Your open promise, and the warnings on the night that it's due.
import ../advice
import ../cast
import ../game
import ../news
import ../playback
import ../rules/bats { you }
import ../rules/season { Move, Season }

pub view Debt(now: Season) {
  if now.roost.promise is some(promise) {
    <div class="debt">
      <p>{advice.on_owing(promise, now.night())}</p>
      if now.allows(:give(promise.lender)) and playback.awaited is none {
        <button type="button" class="feed" on.click={game.play(:give(promise.lender))}>
          "Repay {cast.name(promise.lender)}"
        </button>
        <LastPortionWarning now={now}/>
      }
    </div>
  } else if news.on_kept_promise(now.roost) is some(line) {
    <div class="debt kept"><p>{line}</p></div>
  }
}

// This goes in each choice that gives up the chance to repay.
pub view DueWarning(now: Season, choice: Move) {
  if advice.on_not_repaying(now.due_tonight(), now.roost.body(you), choice) is some(warning) {
    <span class="due">{warning}</span>
  }
}

pub view LastPortionWarning(now: Season) {
  if advice.on_giving_elsewhere(now.due_tonight(), now.roost.body(you)) is some(warning) {
    <small class="due">{warning}</small>
  }
}
