// Back at the roost: who is begging, and whether you'll give or beg yourself.
import ../advice
import ../cast
import ../game
import ../rules/bats { Bat, you }
import ../rules/season { Season }
import ./debt { DueWarning }
import ./parts { Choice, Name }

pub view Sharing(now: Season) {
  live own = now.roost.minds[you]
  live beggars = now.roost.neighbors().filter(bat => @own.about[bat].tonight.begged)

  <h2>"You caught {advice.portions(@own.about[you].tonight.seen_catch else 0)}"</h2>
  <p class="witnesses">{advice.witnesses(@own)}</p>
  if @beggars.is_empty() {
    <p>{advice.on_no_pleas(now.roost.body(you))}</p>
  } else {
    <ul class="pleas">
      for bat in @beggars { <Plea now={now} bat={bat}/> }
    </ul>
  }
  if now.roost.tonight.gifts.last() is some(gift) {
    <p class="given">
      "You gave {cast.name(gift.to)} a portion. "
      <button type="button" class="link" on.click={game.take_back()}>"Take it back"</button>
    </p>
  }
  <LastWord now={now}/>
}

view Plea(now: Season, bat: Bat) {
  live own = now.roost.minds[you]

  <li>
    <div><Name bat={bat}/>" is begging" <small>{advice.evidence(@own, bat)}</small></div>
    if @own.about[bat].tonight.was_given_food {
      <span class="badge success">"Fed"</span>
    } else if now.allows(:give(bat)) {
      <button
        type="button"
        class="feed"
        aria-label="Feed {cast.name(bat)}"
        on.click={game.play(:give(bat))}
      >
        "Feed"
      </button>
    }
  </li>
}

// The honest choice comes first.
view LastWord(now: Season) {
  live reserves = now.roost.body(you)

  if now.allows(:beg) and @reserves.food == 0 { <Beg now={now} title="Beg for supper"/> }
  <Choice
    id="settle"
    title={if now.allows(:beg) { "Keep to yourself" } else { "Done sharing" }}
    on.click={game.play(:settle)}
  >
    {advice.on_settling(now.roost.minds[you], @reserves, now.weather_tomorrow())}
    <DueWarning now={now} choice={:settle}/>
  </Choice>
  if now.allows(:beg) and @reserves.food > 0 { <Beg now={now} title="Pretend to be hungry"/> }
}

view Beg(now: Season, title: Str) {
  <Choice id="beg" title={title} on.click={game.play(:beg)}>
    {advice.on_begging(now.roost.minds[you], now.roost.body(you))}
    <DueWarning now={now} choice={:beg}/>
  </Choice>
}
