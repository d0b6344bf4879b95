// How long each call stays on the screen. With no time, it stays until the player moves on.
pub table Pace | label: Str    | call_time: Duration? {
  own          | "Wait for me" | none
  sunday       | "Sunday"      | 5s
  weekday      | "Weekday"     | 3200ms
  rush         | "Rush hour"   | 2s
}
