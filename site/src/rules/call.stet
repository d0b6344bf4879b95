// A call such as "three from a hundred", and the change that it leaves owing.

pub table Row | label: Str   | seats: Int {
  front       | "front seat" | 2
  first       | "first row"  | 3
  second      | "second row" | 3
  third       | "third row"  | 3
  back        | "back row"   | 4
}

// The money that a group hands forward.
pub table Tender     | cents: Int | words: Str {
  twenty             | 2000       | "twenty"
  thirty             | 3000       | "thirty"
  forty              | 4000       | "forty"
  fifty              | 5000       | "fifty"
  sixty              | 6000       | "sixty"
  seventy            | 7000       | "seventy"
  hundred            | 10_000     | "a hundred"
  hundred_and_twenty | 12_000     | "a hundred and twenty"
  hundred_and_fifty  | 15_000     | "a hundred and fifty"
  two_hundred        | 20_000     | "two hundred"
}

// The banknotes that make it up, in rands, from the largest down.
pub fn Tender.notes(self) -> List<Int> {
  var notes = List<Int>(), left = @cents / 100
  for note in [200, 100, 50, 20, 10] {
    while left >= note {
      notes.push(note)
      left -= note
    }
  }

  notes
}

// One person's fare, in cents. The largest note has to cover a whole back row.
pub type Fare = Int where 0 < it < 5000
pub type People = Int where 1 <= it <= 4

// A group fits in its row, and hands forward more than its fares, so every call opens a debt.
pub data Call { row: Row, people: People, fare: Fare, tender: Tender }
  where people <= row.seats and people * fare < tender.cents

pub fn Call.handed(self) -> Int { @tender.cents }

pub fn Call.fares(self) -> Int { @people * @fare }

pub fn Call.change(self) -> Int {
  claim @tender.cents == @people * @fare + result
  claim 0 < result < @tender.cents

  @handed() - @fares()
}

pub fn Call.words(self) -> Text {
  "{["One", "Two", "Three", "Four"][@people - 1]} from {@tender.words}"
}
