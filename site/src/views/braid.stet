// Two timelines on one scale, with a ribbon from each action to its twin. Ribbons cross where the
// languages play their actions in different orders.
import ../rules/edition { Edition }
import ../state/player { Pair, Side }
import ./lanes { ActionLane, NarrationLane, Ruler, percent }
import ./look { hue }

pub view Braid(pair: Pair) {
  span = max(pair.first.timeline.length, pair.second.timeline.length)

  // A long guide drops its labels and doesn't scroll, so that both playheads stay in sight.
  <div class="braid" class.crowded={pair.first.timeline.cues.size > 16}>
    <Ruler span={span}/>
    <Strand side={:first} edition={pair.first} span={span}/>
    <Ribbons pair={pair} span={span}/>
    <Strand side={:second} edition={pair.second} span={span}/>
  </div>
}

view Strand(side: Side, edition: Edition, span: Int) {
  var is_scrubbing = false

  fn scrub(pointer: PointerEvent) {
    time = pointer.x / pointer.width * F64(span)
    player.seek(side, time.to_int_clamped(0, edition.timeline.length))
  }

  <strong>{edition.language.name}</strong>
  <div
    class="strand {side.name}"
    on.pointerdown={
      @is_scrubbing = event.button == 0

      // A finger may be about to scroll, so it only counts once it moves or is lifted.
      if @is_scrubbing and not event.touch { scrub(event) }
    }
    on.pointermove={if @is_scrubbing { scrub(event) }}
    on.pointerup={if replace(edit @is_scrubbing, false) { scrub(event) }}
    on.pointercancel={@is_scrubbing = false}
  >
    <NarrationLane edition={edition} span={span}/>
    <ActionLane timeline={edition.timeline} span={span}/>
    <div class="playhead" style.left="{percent(player.time(side), span)}%"></div>
  </div>
}

view Ribbons(pair: Pair, span: Int) {
  <svg viewBox="0 0 {span} 100" preserveAspectRatio="none" aria-hidden="true">
    for top in pair.first.timeline.cues key top.action.id {
      bottom = pair.second.timeline.cues[pair.second.timeline.position_of(top.action)]
      <path
        class="ribbon tinted"
        style.--hue={hue(top.action)}
        d="M{top.start} 0 C{top.start} 50 {bottom.start} 50 {bottom.start} 100 H{bottom.end} C{bottom.end} 50 {top.end} 50 {top.end} 0z"
      />
    }
    <Link top={player.time(:first)} bottom={player.time(:second)}/>
  </svg>
}

// Joins the two playheads.
view Link(top: Int, bottom: Int) {
  <path class="thread" d="M{top} 0 C{top} 50 {bottom} 50 {bottom} 100"/>
}
