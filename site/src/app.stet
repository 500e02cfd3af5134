import ./rules/sample { card_renewal }
import ./rules/timeline
import ./views/stage { Stage }

var time = 0

view Page() {
  english = card_renewal.languages[0]
  built = timeline.build(card_renewal.board, english)

  <main class="flow narrow">
    <Stage language={english} timeline={built} time={@time}/>
    <input type="range" aria-label="Position" min="0" max={built.length} value={edit @time}/>
  </main>
}
