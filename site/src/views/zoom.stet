// What a timeline needs to be zoomed and scrubbed. At a zoom of 4, it's four times as wide as its
// frame.
import browser
import extra/zoomable/buttons { Buttons }
import ./lanes

// Zooming stops once the frame shows under two seconds, or before a browser's limit on widths.
pub fn most_zoom(span: Int) -> Int {
  var zoom = 1
  while zoom < 1024 and span / zoom >= 2000 { zoom *= 2 }
  zoom
}

pub view ZoomButtons(zoom: Int, span: Int, on.zoom: Int) {
  <div class="zoom end">
    <Buttons
      can_zoom_in={zoom < most_zoom(span)}
      can_zoom_out={zoom > 1}
      on.zoom={on.zoom((F64(zoom) * value).to_int_clamped(1, most_zoom(span)))}
    />
  </div>
}

// Scrolls to keep the `playhead` in view, and any `other` one too if both fit. `on.turn` gives how
// many of its own widths it has been scrolled by.
pub view Frame(
  zoom: Int,
  span: Int,
  playhead: Int,
  other: Int? = none,
  is_scrubbing: Bool,
  children: view(),
  on.turn: Int,
) {
  var mounted: HTMLElement? = none
  var resizes = 0

  task count_resizes {
    run while zoom > 1

    loop {
      await Window.wait_for(["resize"])
      @resizes += 1
    }
  }

  fn report_turn() {
    frame = @mounted else return
    on.turn((frame.scroll_left / F64(frame.client_width)).to_int_clamped(0, zoom))
  }

  fn keep_in_view(frame: HTMLElement) {
    @mounted = frame
    loop {
      seen = (zoom, span, playhead, other, @resizes)
      if zoom > 1 {
        await next_draw()
        width = F64(frame.client_width)
        scale = width * F64(zoom) / F64(span)
        (at, other_at) = (F64(playhead) * scale, other.map(time => F64(time) * scale))
        frame.scroll_left = if is_scrubbing {
          nudged(frame.scroll_left, width, at)
        } else {
          turned(frame.scroll_left, width, at, other_at)
        }
      }

      await until (zoom, span, playhead, other, @resizes) != seen
    }
  }

  <div
    class="frame"
    class.zoomed={zoom > 1}
    on.mount={await keep_in_view(element)}
    on.scroll={report_turn()}
  >
    <div class="stretched" style.width="{zoom * 100}%">children()</div>
  </div>
}

const margin = 4.0

// A drag scrolls as little as it can, or the timeline would jump from under the pointer.
fn nudged(left: F64, width: F64, at: F64) -> F64 {
  min(max(left, at + margin - width), at - margin)
}

// Otherwise the view stays still for as long as it can, and then turns like a page.
fn turned(left: F64, width: F64, at: F64, other_at: F64?) -> F64 {
  shown_too = if other_at is some(other) and (at - other).abs() <= width * 0.8 { other } else { at }
  (low, high) = (min(at, shown_too), max(at, shown_too))
  if left + margin <= low and high <= left + width - margin { return left }
  low - (width - (high - low)) / 4.0
}

// A drag along this gives the time that's under the pointer, where its width stands for `span`.
pub view Scrubber(span: Int, edit is_scrubbing: Bool, children: view(), on.scrub: Int, ...div) {
  fn scrub(pointer: PointerEvent) {
    on.scrub((pointer.x / pointer.width * F64(span)).to_int_clamped(0, span))
  }

  <div
    class="scrubber"
    on.pointerdown={
      @is_scrubbing = event.button == 0

      // A finger may be about to scroll, so it only counts once it moves or is lifted.
      if @is_scrubbing and not event.touch { scrub(event) }
    }
    on.pointermove={if @is_scrubbing { scrub(event) }}
    on.pointerup={if replace(edit @is_scrubbing, false) { scrub(event) }}
    on.pointercancel={@is_scrubbing = false}
    ...
  >
    children()
  </div>
}

pub view Playhead(time: Int, span: Int) {
  <div class="playhead" style.left="{lanes.percent(time, span)}%"></div>
}
