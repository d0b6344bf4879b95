// What a stop's rows are owed, and what the player has sent them.
import ./call { Call, Row }
import ./debt { Debt, find_debt }
import ./money { Amount }

// What the player sent back to each row.
pub type Sent = Map<Row, Amount>

// The old debt is one that has waited since the stop before, and the dealer gives its row no call.
// It has no default, since a stop that's marked without it is marked wrong.
pub data Ledger { calls: List<Call>, old_debt: Debt?, sent: Sent }

// What one row is owed, and why.
pub type Owed = nothing | change(Call) | old_debt(Debt)

pub fn Owed.debt(self) -> Debt? {
  match self {
    :nothing => none
    :change(call) => Debt.of(call)
    :old_debt(debt) => debt
  }
}

pub fn Owed.call(self) -> Call? {
  if self is :change(call) { call } else { none }
}

pub fn Ledger.call_from(self, row: Row) -> Call? {
  claim (result is none) == every call in @calls { call.row != row }
  claim if result is some(call) { @calls.has(call) and call.row == row }

  @calls.first_where(call => call.row == row)
}

pub fn Ledger.owed_to(self, row: Row) -> Owed {
  claim result.call() == @call_from(row)
  claim if result is :old_debt(debt) { @old_debt == debt and debt.row == row }
  claim (result is :nothing) == (@call_from(row) is none and @old_debt?.row != row)

  if @call_from(row) is some(call) { return :change(call) }
  if @old_debt is some(debt) and debt.row == row { :old_debt(debt) } else { :nothing }
}

pub fn Ledger.debt_where(self, fits: fn(Debt) -> Bool) -> Debt? {
  find_debt(@calls, @old_debt, fits)
}

// What a row should get, if anything.
pub spec fn Ledger.due_to(self, row: Row) -> Int? {
  if @call_from(row) is some(call) { return call.tender.cents - call.people * call.fare }
  if @old_debt is some(debt) and debt.row == row { Int(debt.cents) } else { none }
}

pub spec fn Ledger.is_someones_change(self, amount: Int) -> Bool {
  @old_debt?.cents == amount or any call in @calls { call.change() == amount }
}
