// Change that a row is waiting for. A debt that's carried to the next stop leaves its call behind,
// so its fares and its money can't be counted there a second time.
import ./call { Call, Row }
import ./money { Amount }

pub data Debt { row: Row, cents: Amount }

pub fn Debt.of(call: Call) -> Debt { Debt { row: call.row, cents: call.change() } }
