// Plays whole trips on the rules alone, with calls that a test has chosen.
import ./books { Books }
import ./call { Call, Row }
import ./dealer { Script, Turn }
import ./marking { Marking }
import ./money { Amount }
import ./progress { Progress }
import ./samples { back_call }
import ./stop { Stop }
import ./trip { Trip }

pub const front_call = Call { row: :front, people: 1, fare: 1200, tender: :twenty }
pub const second_call = Call { row: :second, people: 2, fare: 1200, tender: :fifty }
pub const three_calls: List<Call> = [front_call, second_call, back_call]
pub const three_debts = Progress { sums: 2, memory: 4 }

// Puts these calls in place of those that were dealt.
pub fn redeal(edit trip: Trip, calls: [Call], latecomer: Turn? = none) {
  turns = calls.map(call => Turn { call })
  trip.stop = Stop(Script(turns, latecomer: latecomer, old_debt: trip.stop.script.old_debt))
}

fn pay_everyone(edit stop: Stop) {
  while stop.stage is :listening {
    stop.finish_shout()
    for call in copy stop.earshot.heard { stop.send(call.row, call.change()) }
  }

  if copy stop.script.old_debt is some(debt) { stop.send(debt.row, debt.cents) }
}

// At this stop, counting from 1, the row is sent that amount, or has its change taken back.
pub data Slip { at: Int, row: Row, sent: Amount? }

// Sends every row its right change, and then makes those of the slips that are for this stop. The
// driver is told the right total, unless `wrong_total` is given.
pub fn play(edit trip: Trip, slips: [Slip] = [], wrong_total: Amount? = none) -> Marking {
  at = trip.earlier.size + 1
  edit stop = trip.stop
  pay_everyone(edit stop)
  for slip in slips.filter(it => it.at == at) {
    if slip.sent is some(amount) { stop.send(slip.row, amount) } else { stop.take_back(slip.row) }
  }

  stop.finish_change()
  total = wrong_total else Amount(stop.earshot.heard.sum(call => call.fares()))
  stop.tell_driver(total) else panic("not marked")
}

pub fn in_rands(books: Books) -> List<Int> {
  [books.handed, books.fares, books.owed].map(cents => cents / 100)
}
