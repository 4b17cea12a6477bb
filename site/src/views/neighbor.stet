// The history between you and the neighbor that you've picked.
import icons { Icon }
import ../cast
import ../game
import ../rules/bats { Bat, you }
import ../rules/season { Season }
import ../standing { Memory }
import ./debt { LastPortionWarning }
import ./parts { Name }

pub view Neighbor(now: Season, bat: Bat) {
  live opinion = now.roost.minds[bat].about[you]

  task come_into_view {
    await next_draw()
    Window.scroll_into_view("neighbor")
  }

  <section id="neighbor" class="sheet" aria-label="You and {cast.name(bat)}">
    <header>
      <h3>
        <Name bat={bat}/>
        if now.roost.body(bat).is_alive() {
          " {standing.attitude(@opinion).label}"
        } else {
          " has starved"
        }
      </h3>
      <button
        type="button"
        class="ghost icon small"
        aria-label="Close"
        on.click={game.toggle_pick(bat)}
      >
        <Icon name={icons.x}/>
      </button>
    </header>
    if now.roost.body(bat).is_alive() {
      <Memories title="It remembers" memories={standing.of_you(@opinion)}/>
    }
    <Memories
      title="You remember"
      memories={standing.of_neighbor(now.roost.minds[you].about[bat])}
    />
    if now.allows(:give(bat)) {
      if now.due_tonight()?.lender != bat { <LastPortionWarning now={now}/> }
      <button type="button" class="feed" on.click={game.play(:give(bat))}>
        "Give {cast.name(bat)} a portion"
      </button>
    }
  </section>
}

view Memories(title: Str, memories: List<Memory>) {
  <div>
    <h4 class="caption">{title}</h4>
    if memories.is_empty() { <p>"Nothing much."</p> }
    <ul>
      for memory in memories {
        <li class.fond={memory.is_fond}>"{memory.text} " <b>"×{memory.count}"</b></li>
      }
    </ul>
  </div>
}
