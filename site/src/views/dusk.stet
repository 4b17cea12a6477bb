// The choice between the safe dice and the risky ones.
import ../advice
import ../cast
import ../game
import ../news
import ../rules/bats { you }
import ../rules/dice { Ground }
import ../rules/season { Season }
import ./parts { Choice, Drops }

pub view Dusk(now: Season) {
  if news.at_dusk(now.roost) is some(line) { <p class="obituary">{line}</p> }
  if news.on_promise(now.roost) is some(line) { <p class="promise-news">{line}</p> }
  <h2>"Where will you hunt?"</h2>
  <p class="weather">
    <b>"{advice.weather_name(now.weather())}. "</b>
    {advice.weather_effect(now.weather())}
  </p>
  for ground in Ground.all { <GroundChoice now={now} ground={ground}/> }
}

table title(ground: Ground) -> Str {
  :pasture => "Safe dice: the pasture"
  :forest  => "Risky dice: the forest"
}

view GroundChoice(now: Season, ground: Ground) {
  live count = dice.count(now.roost.body(you).condition().strength, now.weather())
  live chance = dice.percent_chance_of_food(ground, now.weather(), @count)
  live company = now.roost.neighbors().filter(bat => now.ground_of(bat) == ground)

  <Choice id="hunt-{ground.name}" title={title(ground)} on.click={game.play(:hunt(ground))}>
    <span
      class="faces {ground.name}"
      role="img"
      aria-label="Each die's faces are {face_list(ground, now)}."
    >
      <span class="caption">"Six faces"</span>
      for side, face in dice.faces(ground, now.weather()) key side {
        <span class="face"><Drops count={face}/></span>
      }
    </span>
    <span class="odds">"Roll {@count.with_noun("die", "dice")}: {@chance}% chance of food"</span>
    <small class="company">"Going there too: {cast.names(@company)}"</small>
  </Choice>
}

fn face_list(ground: Ground, now: Season) -> Text {
  dice.faces(ground, now.weather()).map(face => "{face}").join(", ")
}
