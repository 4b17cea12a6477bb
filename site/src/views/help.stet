// The rules, for a player.
import widgets/dialog
import widgets/shortcuts
import ../advice
import ../commands
import ../rules/dice { Weather }
import ../rules/season { night_count }
import ./calendar { WeatherIcon }

pub view Help(on.close) {
  <dialog.Dialog class="help" aria-label="The rules" on.close={on.close()}>
    <header>
      <h2>"How to last the season"</h2>
      <button type="button" class="primary" on.click={on.close()}>"Got it"</button>
    </header>
    <p>
      "Real vampire bats share meals with roost mates who come home hungry, and favor those who "
      "have fed them before. You have {night_count} nights to live through."
    </p>
    <div class="topics">
      <Topic title="Hunt">
        "Each drop that you roll is a portion. Safe dice often pay a little, and risky dice "
        "sometimes pay a lot. Only the bats who happen to hunt beside you see your roll, and "
        "they're more likely to in the pasture."
      </Topic>
      <Topic title="Eat or store">
        "One portion is a supper, and gives you three dice. Two are a feast, and give you four. "
        "You can store one more, and the rest spoils. Each empty night costs a die, and three in "
        "a row are fatal."
      </Topic>
      <Topic title="Give">
        "Feed a beggar and you make a friend, while the onlookers warm to you a little. A present "
        "to anyone else counts for less. The hearts show how each bat feels about you."
      </Topic>
      <Topic title="Beg">
        "On a night when you haven't given, you can beg, hungry or not. A bat who saw you catch "
        "something won't forget the lie. After three pleas in six nights, those who didn't see "
        "grow suspicious. One of your neighbors lies too."
      </Topic>
      <Topic title="Borrow">
        "If nobody answers your plea, you can ask for a loan from one neighbor who didn't beg, "
        "unless you owe one already. It refuses if it saw you catch something, or if it doubts or "
        "resents you. Otherwise it lends a portion if it holds two. A friend lends its only one, "
        "unless it went hungry last night. A refusal costs you nothing."
      </Topic>
      <Topic title="Repay">
        "You promise to repay within the next three nights. The first portion that you give the "
        "lender keeps your word, and it trusts you more. Break your word, and it trusts you far "
        "less, and everyone else a little less. If the lender starves first, the promise lapses."
      </Topic>
      <Topic title="Ask for time">
        "If you beg on the night that a promise is due, you can ask the lender for one more night, "
        "once for each promise. It agrees unless it saw you catch something that night, whatever "
        "its hearts or its food. Asking costs you nothing, and you still can't borrow while you owe."
      </Topic>
      <section>
        <h3>"Weather"</h3>
        for weather in Weather.all {
          <p>
            <WeatherIcon weather={weather}/>
            <b>" {advice.weather_name(weather)}. "</b>
            {advice.weather_effect(weather)}
          </p>
        }
      </section>
      <section class="wide-only"><h3>"Keys"</h3><shortcuts.Sheet commands={commands.all}/></section>
    </div>
  </dialog.Dialog>
}

view Topic(title: Str, children: view()) {
  <section><h3>{title}</h3><p>children()</p></section>
}
