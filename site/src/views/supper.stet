// What the neighbors gave you, and the choice between eating and storing.
import ../advice
import ../game
import ../news
import ../rules/bats { you }
import ../rules/season { Season }
import ./asking { Asking, Reply }
import ./debt { DueWarning }
import ./parts { Choice }

pub view Supper(now: Season) {
  live reserves = now.roost.body(you)

  <h2>{news.headline(now.roost, now.request)}</h2>
  if now.request is some(request) { <Reply request={request}/> }
  <div class="news">
    for line in news.after_sharing(now.roost) { <p>{line}</p> }
  </div>
  <Asking now={now}/>
  <Choice id="modest" title={modest_title(@reserves.food)} on.click={game.play(:sup(:modest))}>
    {advice.on_supper(@reserves, :modest, now.weather_tomorrow())}
    <DueWarning now={now} choice={:sup(:modest)}/>
  </Choice>
  if now.allows(:sup(:feast)) {
    <Choice id="feast" title="Feast" on.click={game.play(:sup(:feast))}>
      {advice.on_supper(@reserves, :feast, now.weather_tomorrow())}
      <DueWarning now={now} choice={:sup(:feast)}/>
    </Choice>
  }
}

table modest_title(food: Int) -> Str {
  0    => "Sleep hungry"
  1    => "Eat and sleep"
  else => "Eat and store"
}
