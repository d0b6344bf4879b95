import json { Json }

// How long each call stays on the screen. With no time, it stays until the player moves on.
pub table Pace | label: Str    | call_time: Duration? {
  own          | "Wait for me" | none
  sunday       | "Sunday"      | 6s
  weekday      | "Weekday"     | 4s
  rush         | "Rush hour"   | 2s
}

pub Pace is Json

// At any pace, a call can't be finished until it has been on the screen for this long.
pub const reading_time = 1s

// A timed call ends by itself, so by then it has to be one that can be finished.
claim every pace: Pace {
  if pace.call_time is some(time) { time > reading_time }
}
