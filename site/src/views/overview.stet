// Every language's timeline, on one scale.
import ../rules/times { clock }
import ../state/player
import ../state/project
import ./findings { Summary }
import ./lanes { ActionLane, NarrationLane }

pub view Overview() {
  span = project.editions.map(it => it.timeline.length).max() else return

  <section class="panel">
    <hgroup>
      <h2>"Every language"</h2>
      <p>"The same actions, retimed. Choose a language to play it beside the leading one."</p>
    </hgroup>
    <ul class="overview">
      for edition in project.editions key edition.language.code {
        <li>
          <button
            class="plain"
            aria-label="Compare {edition.language.name}"
            on.click={compare(edition.language.code)}
          >
            {edition.language.name}
          </button>
          <div class="miniature" aria-hidden="true">
            <ActionLane timeline={edition.timeline} span={span}/>
            <NarrationLane edition={edition} span={span}/>
          </div>
          <span class="length muted">{clock(edition.timeline.length)}</span>
          <Summary edition={edition}/>
        </li>
      }
    </ul>
  </section>
}

fn compare(code: Str) {
  player.show(player.leader.other(), code)
  Window.scroll_to("player")
}
