// What the page tells you before each choice. It's all worked out from your own mind and body,
// your promise and the forecast.
import ./cast
import ./rules/bats { Bat }
import ./rules/body { Appetite, Body, feast_portions }
import ./rules/dealings { recent_nights, too_many_pleas }
import ./rules/dice { Weather }
import ./rules/mind { Mind }
import ./rules/promises { Promise, first_due_night }
import ./rules/season { Move, night_count }

pub table weather_name(weather: Weather) -> Str {
  :balmy   => "Balmy"
  :cloudy  => "Cloudy"
  :moonlit => "Moonlit"
  :fog     => "Fog"
  :storm   => "Storm"
}

pub table weather_effect(weather: Weather) -> Str {
  :balmy   => "Every die has one more lucky face."
  :cloudy  => "An ordinary night."
  :moonlit => "Everyone on your ground will see your roll."
  :fog     => "Nobody will see anyone else's roll."
  :storm   => "Everyone loses a die, unless it's their last."
}

pub fn portions(count: Int) -> Text {
  if count == 0 { "nothing" } else { count.with_noun("portion", "portions") }
}

pub fn witnesses(own: Mind) -> Text {
  watchers = own.witnesses()
  if watchers.is_empty() { return "Nobody saw your roll." }
  catches = watchers.map(bat => "{cast.name(bat)} {own.about[bat].tonight.seen_catch else 0}")
  "{cast.names(watchers)} saw your roll, and you saw theirs ({catches.join(", ")})."
}

// What you have to go on when a neighbor begs.
pub fn evidence(own: Mind, beggar: Bat) -> Text {
  known = own.about[beggar]
  seen = match known.verdict() {
    :lie => return "A lie! You saw it catch {portions(known.tonight.seen_catch else 0)}."
    :confirmed => "You saw it catch nothing."
    :plausible => "You didn't see it hunt."
    :suspicious => "Suspicious: {known.recent_pleas()} pleas in the last {recent_nights} nights."
  }

  seen + urgency(known.nights_unanswered())
}

table urgency(nights_unanswered: Int) -> Str {
  0    => ""
  1    => " It begged in vain last night."
  2    => " It has begged in vain for two nights, and may not see dawn."
  else => " If its pleas were all true, it would be dead by now."
}

pub fn on_no_pleas(reserves: Body) -> Text {
  if reserves.food <= 1 { return "No neighbor is begging." }
  "No neighbor is begging. A present still wins a little trust, so pick a bat if you can spare one."
}

// How a plea of yours would go down.
pub fn on_begging(own: Mind, reserves: Body) -> Text {
  record = own.about[own.me]
  watchers = own.witnesses()
  truth = if reserves.food == 0 {
    if watchers.is_empty() {
      "It's true, though nobody saw."
    } else {
      "It's true, as {cast.names(watchers)} saw."
    }
  } else if record.tonight.seen_catch == 0 or watchers.is_empty() {
    "A lie, but nobody can prove it."
  } else {
    "A lie, and {cast.names(watchers)} will know."
  }

  if record.recent_pleas() < too_many_pleas { return truth }
  "{truth} You've begged so often that any who didn't see will hold it against you."
}

pub fn on_settling(own: Mind, reserves: Body, tomorrow: Weather?) -> Text {
  if reserves.food == 0 {
    return "You have no supper. {on_empty_night(reserves.empty_nights, tomorrow)}"
  }

  var outcome = "Take {portions(reserves.food)} to supper."
  waste = body.supper(reserves.food, :feast).spoiled
  if waste > 0 { outcome.add(" Even if you feast, {waste} will spoil.") }
  hungry_watchers = own.witnesses().filter(bat => own.about[bat].tonight.is_unanswered())
  if own.about[own.me].tonight.was_seen_hoarding() and not hungry_watchers.is_empty() {
    outcome.add(" {cast.names(hungry_watchers)} saw your catch, and may resent it.")
  }

  outcome
}

// The terms of a loan that's made on this night, which counts from 0.
pub fn on_borrowing(night: Int) -> Text {
  due = first_due_night(night)
  terms = "You can ask just one neighbor. If it lends you a portion, you promise to repay it by "
    + "night {due + 1}"
  if due >= night_count { return "{terms}, which is after the season ends." }
  "{terms}. Break your word, and the whole roost will trust you less."
}

pub fn on_owing(promise: Promise, night: Int) -> Text {
  debt = "You owe {cast.name(promise.lender)} a portion by night {promise.due_night() + 1}"
  if promise.due_night() == night { return "{debt}, which is tonight." }
  if promise.due_night() < night_count { "{debt}." } else { "{debt}, after the season ends." }
}

// The warning on a choice that gives up the chance to repay, if a promise is due tonight.
pub fn on_not_repaying(due: Promise?, reserves: Body, choice: Move) -> Text? {
  promise = try due

  // A bat that starves breaks no promise.
  if choice is :sup(_) and reserves.food == 0 and reserves.condition() == :starving { return none }

  // You can't tell whether your lender will starve, which would let you off.
  warning = "This breaks your promise to {cast.name(promise.lender)}, if you both see dawn."
  if choice != :beg or promise.has_more_time { return warning }
  "{warning} But you can then ask for more time."
}

pub fn on_giving_elsewhere(due: Promise?, reserves: Body) -> Text? {
  lender = try due?.lender
  if reserves.food != 1 { return none }
  "Give your last portion to anyone but {cast.name(lender)}, and you'll break your promise."
}

pub fn on_asking_for_time(lender: Bat) -> Text {
  "You can ask just once. {cast.name(lender)} will agree unless it saw you catch something."
}

pub fn on_supper(reserves: Body, appetite: Appetite, tomorrow: Weather?) -> Text {
  meal = body.supper(reserves.food, appetite)
  if meal.eaten == 0 { return on_empty_night(reserves.empty_nights, tomorrow) }
  var plan = "Eat {meal.eaten}, store {if meal.stored == 0 { "none" } else { "{meal.stored}" }}"
  plan.add(if meal.spoiled == 0 { "." } else { ", and let {meal.spoiled} spoil." })
  if meal.eaten == feast_portions and tomorrow is not none {
    plan.add(" You'll roll an extra die tomorrow.")
  }

  plan
}

// A storm never takes your last die, so it makes no difference after a second empty night.
table on_empty_night(empty_nights: Int, tomorrow: Weather?) -> Str {
  0 or 1 | none         => "It's the last night, and going hungry won't kill you."
  0      | some(:storm) => "An empty night will leave you with one die in tomorrow's storm."
  0      | _            => "An empty night will leave you with two dice."
  1      | _            => "A second empty night will leave you with one die."
  _      | _            => "A third empty night will kill you."
}
