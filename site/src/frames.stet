// Measures the time between the browser's frames.

// A hidden tab gets no frames, so a longer gap than this counts as a pause.
const longest_gap = 0.25

pub type Frames { last: F64? = none }

pub fn Frames.new() -> Frames { Frames {} }

// Takes a frame's time in milliseconds, and gives the seconds since the one before.
pub fn Frames.seconds_until(edit self, now: F64) -> F64 {
  seconds = (now - (@last else now)) / 1000.0
  @last = now
  min(seconds, longest_gap)
}
