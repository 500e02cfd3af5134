// The picture's clock, which goes by the browser's frames.

// Playing never moves the picture by more than this in one frame.
pub const longest_frame = 250

// A hidden tab gets no frames, and shouldn't skip ahead when it's shown again.
pub fn time_between(last_frame: F64, frame: F64) -> Int {
  (frame.round() - last_frame.round()).to_int_clamped(0, longest_frame)
}
