// Puts a marking into words: what each row shouts, what went wrong, and how that leaves the bag.
import ./bag { Bag, sent_back }
import ./call { Call, Row }
import ./cash_up { books_of }
import ./marking { Mark, Marking }
import ./money { rands }
import ./trip { Trip }

fn count_people(count: Int) -> Text { count.with_noun("person", "people") }

fn how_far_out(given: Int, right: Int) -> Text {
  if given < right { "{rands(right - given)} short" } else { "{rands(given - right)} too much" }
}

pub fn working(call: Call) -> Text {
  fares = if call.people == 1 { rands(call.fare) } else { "{call.people} × {rands(call.fare)}" }
  "{rands(call.handed())} − {fares} = {rands(call.change())}"
}

// The right answer needs no explanation, so that's empty.
pub fn explain(mark: Mark) -> Text {
  amount = mark.sent else 0
  sent = "You sent {rands(amount)}"
  match mark.verdict {
    :right => ""
    :bad_sum | :misremembered =>
      "{sent}, which is {how_far_out(amount, mark.owed.debt()?.cents else 0)}."
    :miscounted(counted) => "{sent}, which would be right for {count_people(counted)}."
    :wrong_note(assumed) => "{sent}, which would be right from {assumed.words}."
    :wrong_row(owner) => "{sent}, which is the {owner.label}’s change."
    :sent_elsewhere(receiver) if mark.owed is :old_debt(_) =>
      "You remembered the amount, but it went to the {receiver.label}."
    :sent_elsewhere(receiver) => "Your sum was right, but it went to the {receiver.label}."
    :forgotten => "You sent nothing back."
    :not_owed => "{sent}, but nobody here was owed anything."
  }
}

pub fn explain_total(marking: Marking) -> Text {
  total = marking.total else 0
  said = "You said {rands(total)}"
  match marking.total_verdict {
    :right => ""
    :follows_on => "{said}, which follows from the change that you sent."
    :miscounted(counted) => "{said}, which would be right for {count_people(counted)}."
    :misremembered => "{said}, which is {how_far_out(total, marking.books.fares)}. The old debt doesn’t change the fares."
    :lost_count => "You lost count."
    :bad_sum => "{said}, which is {how_far_out(total, marking.books.fares)}."
  }
}

pub fn total_working(marking: Marking, fare: Int) -> Text {
  people = marking.marks.sum(mark => mark.owed.call()?.people else 0)
  "{people} × {rands(fare)} = {rands(marking.books.fares)}"
}

table thanks_from(row: Row) -> Str {
  :front  => "Dankie, my kind."
  :first  => "Enkosi!"
  :second => "Sharp sharp!"
  :third  => "Shukran!"
  :back   => "Lekker, thanks!"
}

table complaint_from(row: Row) -> Str {
  :front  => "And my change, my kind?"
  :first  => "Uxolo, my change?"
  :second => "Gaatjie! My change!"
  :third  => "I’m still waiting here."
  :back   => "You forgot the back row!"
}

pub fn reaction(mark: Mark) -> Text {
  due = mark.owed.debt()?.cents else return "What’s this for?"
  match mark.verdict {
    :right => thanks_from(mark.row)
    :miscounted(counted) if mark.owed is :change(call) => "I paid for {call.people}, not {counted}!"
    :wrong_note(_) if mark.owed is :change(call) => "I gave you {call.tender.words}!"
    :bad_sum | :misremembered | :miscounted(_) | :wrong_note(_) =>
      "This is {how_far_out(mark.sent else 0, due)}!"
    :wrong_row(_) | :not_owed => "This isn’t mine!"
    :sent_elsewhere(_) => "Hey, that’s my change!"
    :forgotten => complaint_from(mark.row)
  }
}

pub fn headline(marking: Marking) -> Str {
  claim (result == "Right to the cent")
    == (not marking.counts_against(:sums) and not marking.counts_against(:memory))

  match (marking.counts_against(:sums), marking.counts_against(:memory)) {
    (false, false) => "Right to the cent"
    (true, false) => "You remembered, but a sum slipped"
    (false, true) => if marking.has_good_sum() {
      "Good sums, but memory slipped"
    } else {
      "Memory slipped"
    }
    (true, true) => "A slip of each kind"
  }
}

pub fn bag_count(trip: Trip) -> Text {
  // The bag is out by exactly the gap between what the line says went back and the books' change.
  spec gap = sent_back(trip) - books_of(trip).owed
  spec said = rands(sent_back(trip))
  claim if gap > 0 {
    result == "You sent back {said}, so the bag is {rands(gap)} short."
  }

  claim if gap < 0 {
    result == "You sent back {said}, so the bag is {rands(-gap)} over."
  }

  claim if gap == 0 { result == "You sent back {said}, so the bag balances." }

  counted = Bag.of(trip)
  state = match counted.balance {
    :even => "balances"
    :short(cents) => "is {rands(cents)} short"
    :over(cents) => "is {rands(cents)} over"
  }

  "You sent back {rands(counted.sent_back)}, so the bag {state}."
}
