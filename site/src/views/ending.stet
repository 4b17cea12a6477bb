// How the season ended, and whom you have to thank.
import ../cast
import ../game
import ../rules/bats { you }
import ../rules/promises { Outcome }
import ../rules/recap
import ../rules/season { Season }

pub view Ending(now: Season) {
  live loans = recap.loans(now)

  <h2>
    if now.roost.body(you).is_alive() {
      "You saw the season out"
    } else {
      "You starved on night {now.night() + 1}"
    }
  </h2>
  <p class="thanks">{thanks(now)}</p>
  <p class="hermit">{hermit(now)}</p>
  if not @loans.is_empty() {
    <ul class="loans" aria-label="Your loans">
      for loan in @loans key loan.promise.night { <li>{account(loan)}</li> }
    </ul>
  }
  <div class="row">
    <button type="button" class="primary" on.click={game.start_new_season()}>
      "Another season"
    </button>
    <button type="button" on.click={game.restart_season()}>"Same luck again"</button>
  </div>
}

fn thanks(now: Season) -> Text {
  rescues = recap.rescues(now.roost.past)
  if rescues.is_empty() { return "No neighbor ever spared you an empty night." }

  friends = bats.others.filter(bat => rescues.any(it => it.giver == bat))
  var text =
    "{cast.names(friends)} spared you {rescues.size.with_noun("empty night", "empty nights")}."
  for rescue in rescues {
    if rescue.saved_life {
      text.add(" On night {rescue.night + 1}, {cast.name(rescue.giver)} saved your life.")
    }
  }

  text
}

fn account(loan: Outcome) -> Text {
  lender = cast.name(loan.promise.lender)
  fate = match loan.fate {
    :kept => "promise kept"
    :lapsed => "promise lapsed, since {lender} starved"
    :broken => "promise broken"
    :still_owed => "still owed, and due by night {loan.promise.due_night() + 1}"
  }

  "{lender}'s loan of night {loan.promise.night + 1}: {fate}."
}

fn hermit(now: Season) -> Text {
  fate = match recap.night_a_hermit_starves(now) {
    some(night) => "starved on night {night + 1}"
    none => "lived through night {now.night() + 1}"
  }

  "A hermit who hunted where you did, with your luck, would have {fate}."
}
