// What has just happened in the roost, in sentences.
import ./cast
import ./rules/bats { Bat, you }
import ./rules/dealings { Dealings, Verdict }
import ./rules/promises { Answer, Request }
import ./rules/roost { Roost }

// What a bat says in the cave. You're calling while your own plea plays out, before it's on record.
pub fn speech(heard: Dealings, is_calling: Bool) -> Text? {
  if heard.tonight.was_given_food { return "Thank you!" }
  if not heard.tonight.begged and not is_calling { return none }
  match heard.nights_unanswered() {
    0 => "I'm hungry"
    1 => "Still hungry"
    else => "I'm dying!"
  }
}

// The heading at supper.
pub fn headline(home: Roost, request: Request?) -> Text {
  if request is some(asked) and asked.answer == :loan(:lends) {
    return "{cast.name(asked.neighbor)} lent you a portion"
  }

  givers = home.tonight.gifts.filter(gift => gift.to == you).map(gift => gift.from)
  if not givers.is_empty() { return "{cast.names(givers)} fed you" }
  if home.minds[you].about[you].tonight.begged { "Nobody came" } else { "Suppertime" }
}

pub fn after_sharing(home: Roost) -> List<Text> {
  var lines = List<Text>()
  for giver in bats.all {
    fed = bats.others.filter(bat => home.tonight.gifts.any(it => it.from == giver and it.to == bat))
    if not fed.is_empty() { lines.push("{cast.name(giver)} fed {cast.names(fed)}.") }
  }

  unfed = home.neighbors().filter(bat => home.minds[you].about[bat].tonight.is_unanswered())
  snubbed = unfed.filter(bat => home.minds[bat].about[you].tonight.was_seen_hoarding())
  report(edit lines, unfed, "begged in vain.")
  report(edit lines, snubbed, "will remember that you shared none of your catch.")
  report(edit lines, judges(home, :lie), "caught you lying.")
  report(edit lines, judges(home, :suspicious), "found your plea suspicious.")
  if lines.is_empty() and home.tonight.gifts.is_empty() {
    lines.push("No food was shared tonight.")
  }

  lines
}

// The neighbors who came to this verdict on your plea, if you made one.
fn judges(home: Roost, verdict: Verdict) -> List<Bat> {
  home.neighbors().filter(bat => {
    opinion = home.minds[bat].about[you]
    opinion.tonight.begged and opinion.verdict() == verdict
  })
}

fn report(edit lines: List<Text>, group: [Bat], deed: Str) {
  if not group.is_empty() { lines.push("{cast.names(group)} {deed}") }
}

// A bat that lends says nothing, since the headline tells of the loan.
pub table reply(answer: Answer) -> Str? {
  :loan(:lends)             => none
  :loan(:saw_your_catch)    => "I saw your catch."
  :loan(:distrusts_you)     => "I don't trust you."
  :loan(:has_none_to_spare) => "I have none to spare."
  :time(:waits)             => "One more night, then."
  :time(:wont_wait)         => "Not for a liar."
}

pub fn who_hears(answer: Answer) -> Str? {
  if answer == :time(:waits) { "The whole roost hears." } else { none }
}

pub fn at_dusk(home: Roost) -> Text? {
  deaths = try home.past.last()?.deaths
  if deaths.is_empty() { none } else { "{cast.names(deaths)} starved in the night." }
}

// This stays on the panel for the rest of the night on which you repay.
pub fn on_kept_promise(home: Roost) -> Text? {
  outcome = try home.outcomes.last()
  if outcome.fate != :kept or outcome.night != home.past.size { return none }
  "You kept your promise to {cast.name(outcome.promise.lender)}."
}

// What you're told at dusk, if a promise broke or lapsed the night before.
pub fn on_promise(home: Roost) -> Text? {
  outcome = try home.outcomes.last()
  if outcome.night != home.past.size - 1 { return none }
  lender = cast.name(outcome.promise.lender)
  match outcome.fate {
    :broken => "You broke your promise to {lender}, and the whole roost trusts you less."
    :lapsed => "Your promise to {lender} has lapsed, and nobody holds it against you."
    :kept | :still_owed => none
  }
}
