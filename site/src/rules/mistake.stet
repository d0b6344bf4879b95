import json { Json }

// The two things that the drill trains. Each has a level of its own.
pub table Skill | label: Str {
  sums          | "Sums"
  memory        | "Memory"
}

// Only wrong arithmetic counts against the sums. Someone who works out the right change for the
// wrong number of people has done a good sum on a call that they misremembered.
pub table Mistake | label: Str         | skill: Skill {
  bad_sum         | "Bad sum"          | :sums
  miscount        | "Miscounted group" | :memory
  wrong_note      | "Wrong note"       | :memory
  wrong_row       | "Wrong row"        | :memory
  forgotten       | "Forgotten"        | :memory
  misremembered   | "Misremembered"    | :memory
}

pub Mistake is Json
