// What a row says while the player listens. That's a group's turn to call, or a waiting row's
// reminder of the old debt. A heckle is no shout of its own, and comes with a turn.
import ./call { Call, Row }
import ./dealer { Heckle, Turn }
import ./debt { Debt }

pub type Shout = turn(Turn) | reminder(Debt)

pub fn Shout.row(self) -> Row {
  match self {
    :turn(turn) => turn.call.row
    :reminder(debt) => debt.row
  }
}

pub fn Shout.words(self) -> Text {
  match self {
    :turn(turn) => turn.call.words()
    :reminder(debt) => debt.words()
  }
}

// No money comes forward with a reminder.
pub fn Shout.call(self) -> Call? {
  if self is :turn(turn) { turn.call } else { none }
}

pub fn Shout.heckle(self) -> Heckle? {
  if self is :turn(turn) { turn.heckle } else { none }
}
