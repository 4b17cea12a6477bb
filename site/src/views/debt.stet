// Your open promise, and the warnings on the night that it's due.
import ../advice
import ../cast
import ../game
import ../news
import ../playback
import ../rules/bats { you }
import ../rules/season { Season }

pub view Debt(now: Season) {
  if now.roost.promise is some(promise) {
    <div class="debt">
      <p>{advice.on_owing(promise, now.night())}</p>
      if now.allows(:give(promise.lender)) and playback.awaited is none {
        <button type="button" class="feed" on.click={game.play(:give(promise.lender))}>
          "Repay {cast.name(promise.lender)}"
        </button>
        <LastPortionWarning now={now}/>
      }
    </div>
  } else if news.on_kept_promise(now.roost) is some(line) {
    <div class="debt kept"><p>{line}</p></div>
  }
}

// This goes in each choice that gives up the chance to repay.
pub view DueWarning(now: Season, is_plea: Bool = false) {
  if now.due_tonight() is some(lender) {
    <span class="due">
      {advice.on_not_repaying(lender)}
      if is_plea and now.roost.promise?.has_more_time == false {
        " But you can then ask for more time."
      }
    </span>
  }
}

pub view LastPortionWarning(now: Season) {
  if now.due_tonight() is some(lender) and now.roost.body(you).food == 1 {
    <small class="due">{advice.on_giving_elsewhere(lender)}</small>
  }
}
