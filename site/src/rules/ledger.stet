// What a stop's rows are owed, and what the player has sent them.
import ./call { Call, Row }
import ./debt { Debt, find_debt }
import ./lists { same_items_once_each }
import ./money { Amount }

// What the player sent back to each row.
pub type Sent = Map<Row, Amount>

// The old debt is one that has waited since the stop before, and the dealer gives its row no call.
// It has no default, since a stop that's marked without it is marked wrong.
pub data Ledger { calls: List<Call>, old_debt: Debt?, sent: Sent }

// What one row is owed, and why.
pub type Owed = nothing | change(Call) | old_debt(Debt)

pub fn Owed.debt(self) -> Debt? {
  match self {
    :nothing => none
    :change(call) => Debt.of(call)
    :old_debt(debt) => debt
  }
}

pub fn Owed.call(self) -> Call? {
  if self is :change(call) { call } else { none }
}

pub fn Ledger.call_from(self, row: Row) -> Call? {
  claim (result is none) == every call in @calls { call.row != row }
  claim if result is some(call) { @calls.has(call) and call.row == row }

  @calls.first_where(call => call.row == row)
}

pub fn Ledger.owed_to(self, row: Row) -> Owed {
  claim result.call() == @call_from(row)
  claim if result is :old_debt(debt) { @old_debt == debt and debt.row == row }
  claim (result is :nothing) == (@call_from(row) is none and @old_debt?.row != row)

  if @call_from(row) is some(call) { return :change(call) }
  if @old_debt is some(debt) and debt.row == row { :old_debt(debt) } else { :nothing }
}

pub fn Ledger.debt_where(self, fits: fn(Debt) -> Bool) -> Debt? {
  find_debt(@calls, @old_debt, fits)
}

// What a row should get, if anything.
pub spec fn Ledger.due_to(self, row: Row) -> Int? {
  if @call_from(row) is some(call) { return call.tender.cents - call.people * call.fare }
  if @old_debt is some(debt) and debt.row == row { Int(debt.cents) } else { none }
}

pub spec fn Ledger.is_someones_change(self, amount: Int) -> Bool {
  @old_debt?.cents == amount or any call in @calls { call.change() == amount }
}

// That's its change if it paid or has been waiting, and otherwise nothing.
pub spec fn Ledger.got_its_due(self, row: Row) -> Bool {
  match @due_to(row) {
    some(cents) => @sent.get(row) == cents
    none => not @sent.has(row)
  }
}

// If every row got its due, the change and the fares make up the money that came forward and the
// old debt.
pub proof fn right_change_adds_up(ledger: Ledger) {
  require ledger.calls.all_distinct(call => call.row)
  require every call in ledger.calls { ledger.old_debt?.row != call.row }
  require every row: Row { ledger.got_its_due(row) }
  claim ledger.sent.values().sum() + ledger.calls.sum(call => call.people * call.fare)
    == ledger.calls.sum(call => call.tender.cents) + (ledger.old_debt?.cents else 0)

  spec paid = ledger.sent.entry_list().map(entry => (entry.key, Int(entry.value)))
  spec new_debts = ledger.calls.map(call => (call.row, call.change()))
  spec owed = if ledger.old_debt is some(debt) {
    new_debts + [(debt.row, Int(debt.cents))]
  } else {
    new_debts
  }

  prove every call in ledger.calls { ledger.call_from(call.row) == call }
  prove every it in owed { paid.has(it) }
  same_items_once_each(paid, owed)
  prove paid.sum(it => it.1) == ledger.sent.values().sum()
  prove ledger.calls.sum(call => call.change()) + ledger.calls.sum(call => call.people * call.fare)
    == ledger.calls.sum(call => call.tender.cents)
}
