// One thing to work on, chosen by the mistake that was made most.
import ./mistake { Mistake }

pub fn commonest(mistakes: [Mistake]) -> Mistake? {
  Mistake.all.filter(kind => mistakes.has(kind)).max_by(kind => mistakes.count(it => it == kind))
}

pub table advice_for(mistake: Mistake?) -> Str {
  none                 => "Not one mistake. The driver wants you back tomorrow."
  some(:bad_sum)       => "Count up, don’t take away. From R36, it’s R4 to forty and R60 to a hundred, so R64."
  some(:miscount)      => "Turn each group into its fares as soon as you hear it. “Three” is easy to lose, and “thirty-six” sticks."
  some(:wrong_note)    => "Hold on to the note’s colour. A fifty is red, a hundred is blue, and two hundred is orange."
  some(:wrong_row)     => "Say the row and its change as one phrase: “back row, sixty-four”."
  some(:forgotten)     => "Walk the taxi in your head, front to back, and keep a running count of the people who’ve paid."
  some(:misremembered) => "When a row has to wait, let its call go and keep just the amount. Say it again between the new calls, and pay it first."
}
