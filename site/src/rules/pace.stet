import json { Json }

// How long each call stays on the screen. With no time, it stays until the player moves on.
pub table Pace | label: Str    | call_time: Duration? {
  own          | "Wait for me" | none
  sunday       | "Sunday"      | 6s
  weekday      | "Weekday"     | 4s
  rush         | "Rush hour"   | 2s
}

pub Pace is Json
