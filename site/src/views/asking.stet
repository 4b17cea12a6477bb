// What you can ask for once you've begged, which is a loan or more time, and the reply.
import ../advice
import ../cast
import ../game
import ../news
import ../rules/bats { Bat, you }
import ../rules/promises { Request }
import ../rules/season { Season }
import ../standing
import ./parts { Choice, Hearts, Name }

pub view Reply(request: Request) {
  if news.reply(request.answer) is some(words) {
    <p class="reply">
      <Name bat={request.neighbor}/>" says: " <q>{words}</q>
      if news.who_hears(request.answer) is some(line) { " {line}" }
    </p>
  }
}

pub view Asking(now: Season) {
  live is_unfed = now.roost.minds[you].about[you].tonight.is_unanswered()

  if @is_unfed and now.request?.answer is not some(:loan(_)) { <AskForLoan now={now}/> }
  <AskForTime now={now}/>
}

view AskForLoan(now: Season) {
  live askable = bats.others.filter(bat => now.allows(:ask(bat)))

  <div class="asking">
    if now.roost.promise is some(promise) {
      <p>"You can't ask for a loan while you owe {cast.name(promise.lender)}."</p>
    } else if @askable.is_empty() {
      <p>"You can't ask for a loan, since every neighbor has begged too or starved."</p>
    } else {
      <h3>"Ask for a loan?"</h3>
      <p>{advice.on_borrowing(now.night())}</p>
      <ul>
        for bat in @askable { <li><Ask now={now} bat={bat}/></li> }
      </ul>
    }
  </div>
}

view Ask(now: Season, bat: Bat) {
  live attitude = standing.attitude(now.roost.minds[bat].about[you])

  <button
    type="button"
    class="plain ask"
    aria-label="Ask {cast.name(bat)}"
    aria-describedby="ask-{bat}-hearts ask-{bat}-catch"
    on.click={game.play(:ask(bat))}
  >
    <span>"Ask " <Name bat={bat}/></span>
    <span id="ask-{bat}-hearts" role="img" aria-label="It {@attitude.label}.">
      <Hearts attitude={@attitude}/>
    </span>
    if now.roost.minds[you].about[bat].tonight.seen_catch is some(portions) {
      <small id="ask-{bat}-catch">"You saw it catch {portions}."</small>
    }
  </button>
}

view AskForTime(now: Season) {
  if now.allows(:ask_for_time) and now.due_tonight()?.lender is some(lender) {
    <Choice
      id="time"
      title="Ask {cast.name(lender)} for one more night"
      on.click={game.play(:ask_for_time)}
    >
      {advice.on_asking_for_time(lender)}
    </Choice>
  }
}
