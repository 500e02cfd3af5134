// The pieces that the scenes are drawn with.

// Returns how far one part of a motion has got, from 0 to 1. The part runs while the whole motion's
// `progress` goes from `from` to `to`, and eases in and out.
pub fn part(progress: F64, from: F64, to: F64) -> F64 {
  linear = ((progress - from) / (to - from)).clamp(0.0, 1.0)
  linear * linear * (3.0 - 2.0 * linear)
}

pub view At(
  children: view(),
  x: F64 = 0.0,
  y: F64 = 0.0,
  scale: F64 = 1.0,
  turn: F64 = 0.0,
  opacity: F64 = 1.0,
) {
  <g transform="translate({x} {y}) rotate({turn}) scale({scale})" opacity={opacity}>children()</g>
}

// A line of writing.
pub view Writing(x: F64, y: F64, width: F64) {
  <rect class="soft flat" x={x} y={y} width={width} height="6" rx="3"/>
}

pub view Tick(x: F64, y: F64, scale: F64) {
  <At x={x} y={y} scale={scale}>
    <circle class="good" r="18"/>
    <path class="chalk" d="M-8 0l6 6l10 -12"/>
  </At>
}

pub view Portrait() {
  <path class="tone" d="M-24 34a24 24 0 0 1 48 0z"/>
  <circle class="gold" cy="-8" r="15"/>
}

pub view IdCard() {
  <rect class="paper" x="-46" y="-29" width="92" height="58" rx="7"/>
  <At x={-22.0} y={-3.0} scale={0.6}><Portrait/></At>
  <Writing x={2.0} y={-13.0} width={34.0}/>
  <Writing x={2.0} y={1.0} width={24.0}/>
}
