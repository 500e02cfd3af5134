// Two timelines on one scale, with a ribbon from each action to its twin. Ribbons cross where the
// languages play their actions in different orders.
import ../rules/edition { Edition }
import ../state/player { Pair, Side }
import ./lanes { ActionLane, NarrationLane, Ruler }
import ./look { hue }
import ./zoom { Frame, Playhead, Scrubber, ZoomButtons, most_zoom }

// This outlasts a visit to another screen, as the playheads do.
var wanted_zoom = 1

fn scale(pair: Pair) -> (Int, Int) {
  span = max(pair.first.timeline.length, pair.second.timeline.length)
  (span, min(@wanted_zoom, most_zoom(span)))
}

// Draw these above the braid, or they'd move from under the pointer as its labels appear.
pub view BraidZoom(pair: Pair) {
  (span, zoom) = scale(pair)

  <ZoomButtons zoom={zoom} span={span} on.zoom={@wanted_zoom = value}/>
}

pub view Braid(pair: Pair) {
  var is_scrubbing = false

  (span, zoom) = scale(pair)
  actions = pair.first.timeline.cues.size

  // A long guide drops its labels until it's zoomed far enough for them to fit.
  <div
    class="braid"
    class.crowded={actions > 16 * zoom}
    class.roomy={zoom > 1 and actions <= 4 * zoom}
  >
    for side in Side.all {
      <strong class={side.name}>{pair.at(side).language.name}</strong>
    }
    <Frame
      zoom={zoom}
      span={span}
      playhead={player.time(player.leader)}
      other={player.time(player.leader.other())}
      is_scrubbing={@is_scrubbing}
    >
      <Ruler span={span} zoom={zoom}/>
      <Strand side={:first} edition={pair.first} span={span} is_scrubbing={edit @is_scrubbing}/>
      <Ribbons pair={pair} span={span}/>
      <Strand side={:second} edition={pair.second} span={span} is_scrubbing={edit @is_scrubbing}/>
    </Frame>
  </div>
}

view Strand(side: Side, edition: Edition, span: Int, edit is_scrubbing: Bool) {
  <Scrubber
    class="strand {side.name}"
    span={span}
    is_scrubbing={edit @is_scrubbing}
    on.scrub={player.seek(side, min(value, edition.timeline.length))}
  >
    <NarrationLane edition={edition} span={span}/>
    <ActionLane timeline={edition.timeline} span={span}/>
    <Playhead time={player.time(side)} span={span}/>
  </Scrubber>
}

view Ribbons(pair: Pair, span: Int) {
  <svg viewBox="0 0 {span} 100" preserveAspectRatio="none" aria-hidden="true">
    for top in pair.first.timeline.cues key top.action.id {
      bottom = pair.second.timeline.cues[pair.second.timeline.position_of(top.action)]
      <path
        class="ribbon tinted"
        style.--hue={hue(top.action)}
        d="M{top.start} 0 C{top.start} 50 {bottom.start} 50 {bottom.start} 100 H{bottom.end} C{bottom.end} 50 {top.end} 50 {top.end} 0z"
      />
    }
    <Link top={player.time(:first)} bottom={player.time(:second)}/>
  </svg>
}

// Joins the two playheads.
view Link(top: Int, bottom: Int) {
  <path class="thread" d="M{top} 0 C{top} 50 {bottom} 50 {bottom} 100"/>
}
