import ./call { Call }

// Where the money stands. Only this file can make one, so no screen can show books that don't
// balance.
pub type Books { pub readonly handed: Int, pub readonly fares: Int, pub readonly owed: Int }
  // Money handed forward always equals fares plus change owed, to the cent.
  claim @handed == @fares + @owed
  // The driver and the passengers never have to make up each other's money.
  claim @fares >= 0 and @owed >= 0

pub fn Books.of(calls: [Call]) -> Books {
  claim result.handed == calls.sum(call => call.tender.cents)
  claim result.fares == calls.sum(call => call.people * call.fare)
  claim result.owed == calls.sum(call => call.change())

  var books = Books { handed: 0, fares: 0, owed: 0 }
  for call in calls {
    books = Books {
      handed: books.handed + call.handed(),
      fares: books.fares + call.fares(),
      owed: books.owed + call.change(),
    }
  }

  books
}
