# Fares From the Back Row

A mental arithmetic drill for the *gaatjie*, the fare collector on a Cape Town minibus taxi. Several groups pay at once, others shout across them, and the page tells your bad sums from your forgotten debts. It runs in the browser with no server. It's written in Stet, whose pages are experimental.

    stet run --watch    # serves it at http://127.0.0.1:8080, and needs Node 22.15 or later
    stet prove          # proves the claims
    stet test           # runs the tests, some of them in Chromium
    stet release        # writes the site to site/dist

## How to play

A trip is four stops at one fare. At each stop:

1. **Catch the calls.** "Three from a hundred" shows beside its row for a few seconds.
2. **Send back the change.** Pick a row, type its change, and send it. Sometimes a latecomer cuts in, but never from a row that already holds change. Until you've answered the driver, you can replace an amount or take it back. With a keyboard, ↑ and ↓ pick the row, Enter sends, and D finishes.
3. **Tell the driver** what he should hold from this stop, and read what went wrong.

At both questions, Enter does what it does in the amount's field even after a click on the road. On a button that has the focus, it presses just that button. Holding it down counts as one press.

On the first screen you can set either level, choose the pace, have the calls said aloud, and run short of change. The browser keeps those settings and your last 40 stops. A reload ends the trip. The places are real, and the fares are made up.

At the pace "Wait for me", a call stays until you press "Got it". That does nothing until the call has been on the screen for one second, and until then it looks unavailable but keeps the keyboard's focus. An earlier press is dropped, costs nothing and doesn't start the second again. This goes for a latecomer's call and a repeated one too, and a call that's cut short by a hidden tab gets a fresh second.

## How mistakes are told apart

An answer gets the first of these that fits.

| What a row got | It's called | It counts against |
|-|-|-|
| Its change | Right | |
| Nothing, because its change went to another row | Still waiting | Counted at that other row |
| Nothing | Forgotten | Memory |
| Another row's change, or money when it never paid | Wrong row | Memory |
| The right change for another number of people, from one to four | Miscounted group | Memory |
| The right change from a single banknote or another row's money, more than R10 from what was paid | Wrong note | Memory |
| The right change from R150 at a row that paid R120, or from R120 at one that paid R150 | Wrong note | Memory |
| Anything else | Bad sum | Sums |

Unless the amount also fits an earlier line of that table, these are bad sums:

- A group that's taken for five or more, since no row seats five. So is sending the whole note back.
- A misheard note that's just R10 away, such as "two from forty" taken as "two from fifty". The answer can't tell it from a dropped borrow.

A wrong total for the driver costs nothing more if it follows from the change that you sent: it's what that leaves of all the money, or of the money from the rows that you didn't forget. Otherwise it's a miscount if it's a whole number of fares, and a bad sum if it isn't. That number can be up to 15, or four for each row that paid if that's more. "I've lost count" counts against memory.

The page only sees your answer, so a bad sum that happens to equal another row's change is read as a wrong row, and a wild guess is read as a bad sum. To keep that rare, no two rows are owed the same, or amounts that are just R10 apart.

The page can't tell a mix-up of R120 and R150 from a subtraction that's out by just that R30. So R30 too much at a row that paid R120, or R30 too little at one that paid R150, is a wrong note either way.

**Sums** has eight levels, which set the fare, the size of the groups and the notes. The fare changes only between trips. **Memory** has five, and is the number of debts that are open at once. A level is two steps. After each stop, a skill goes down a step if there was a mistake of its kind, and otherwise up. There are three exceptions:

- The sums don't go down at a stop where any right change went to a wrong row, even if there was a bad sum too.
- The sums don't go up unless some group's change was worked out right.
- Memory doesn't go up if you pressed "Say again?".

A trip never deals from a sums level more than two below the one that it began at, which is as far as its own stops can take it. If another tab puts the saved level lower, the trip deals from that floor. The saved level is still the one that's shown, moves with the marks, goes in the history and starts the next trip.

## Running short of change

With "Run short of change" on, a big debt is carried through the next stop's calls. The switch has a box of its own on the first screen, with a line that says what it does. It starts off, and a trip keeps the setting that it began with.

**Who waits.** At any stop but the last, if at least two rows call before any latecomer, the one of them that's owed most has to wait, provided that it's owed R50 or more. A tie goes to the row nearer the front. You answer and are marked as usual, and only the review says who must wait, in a notice that ends "Anything you sent it stays in the bag." That row shouts "You owe me R64!" in place of its thanks or complaint, and the amount is its right change, whatever you sent. Like the rest of the review, it isn't spoken. "Next stop" does nothing until this has shown for a second. If a hidden tab cuts that second short, it starts again.

**The next stop.** The old debt is one of the open debts, so one row fewer calls, though at least one always does. The waiting row doesn't call, even as a latecomer. New debts avoid its amount and those R10 away, as they avoid each other's. You pay it like any other change, and it never waits twice. Until the review, nothing shows it unless you press "Say again?", which begins with its "You owe me R64!", shown, held and spoken like any repeated call. From that press until the shout is over, the panel says "Someone’s still waiting", or "Pulled over" in a pause.

**Marking it.**

- The exact amount is "Right". "Forgotten", "Still waiting" and "Wrong row" are as in the table. Any other amount is "Misremembered", which counts against memory.
- When other rows are marked, the old debt is that row's change, so it's a "Wrong row" anywhere else. The note that it came from belongs to the stop before, and isn't "another row's money" for a "Wrong note".
- Recalling it isn't a worked sum, so by itself it never raises the sums, wherever it goes.
- The driver's total is this stop's fares alone, and the hint under his question says so at every stop of such a trip. For "Follows on", the old debt counts as money from its row. Failing that, a total that's over or under by exactly the old debt is "Misremembered".
- That's the limit of what the page can tell. Any other total is judged as usual, so one that's out by the old debt and by something else too, or by an amount that you misremembered, can be called a bad sum.
- The review lists the old debt in its row's place, with the stop that it came from. Its line about what came forward covers only this stop's calls.

**The cash-up.** A debt that waited counts once in "Debts paid right", and as right only if it was right at both stops. "Misremembered" has its own advice, and is in the cash-up's tally and the history's whenever it has happened. Ending a trip early drops a waiting debt at no cost.

## Counting the bag

Under its line about what came forward, the cash-up says how much change you sent back on the trip, and how that leaves the bag: "You sent back R120, so the bag is R10 short." It's short if you sent more than the change in the line above, and over if you sent less, by exactly the gap. Otherwise it balances.

- What you sent back is what each row held when you answered the driver, at each of the four stops. Money at a wrong row, or at one that never paid, counts. An amount that you replaced or took back doesn't, and neither does what you told the driver.
- A row that has to wait gets nothing at that stop, whatever you sent it, since it's still owed all of its change. What it holds at the next stop counts. So a slip at that row before it waits is marked, but costs no rands.
- Mistakes can cancel out, and a shortage can be more than the driver's takings.
- Each trip starts from nothing, and counting changes no mark, level or saved data.

## The rules it keeps

**Proved,** whatever is dealt and whatever you answer. The files are in site/src/rules. The proofs are about the page's own record of a trip, so "shown" means shown according to that record. What's really drawn, and reading what you type, are only tested. No proof rules out a crash.

- **Money handed forward equals fares plus change owed, to the cent,** for each call, each review and the cash-up (call.stet, books.stet).
  - A review counts just that stop's calls, and their rows' debts add up to its change. It leaves out an old debt (marking.stet, stop.stet).
  - The cash-up counts each of the trip's calls once, and is the sum of the reviews (trip.stet).
- **The bag is short or over by exactly the gap between what you sent back and the change that was owed,** and balances when there's no gap (wording.stet).
  - What you sent back is all that the rows held at each stop, except what a row held at the stop where it was told to wait (trip.stet, bag.stet).
  - If every row got just its due, the bag balances, even if debts waited (bag.stet).
- **The right change sent to the wrong row counts against memory and never makes the sums easier,** whatever else you answered at that stop. Memory falls a step unless it's at the bottom. What counts is what each row holds when you answer the driver (fairness.stet).
- **Every debt asked about was shown earlier in the trip,** by a call at this stop or, for an old debt, at the one before. Nothing is asked while a call is showing (earshot.stet, stop.stet, trip.stet).
  - Each call is shown and then asked about exactly once at its stop, however often it's repeated. A latecomer stays quiet while no change has gone back, or their own row holds some. One who never calls isn't asked about.
  - No row pays twice at a stop, and a waiting row doesn't pay at all (dealer.stet). Nobody first calls from a row that already holds change (stop.stet).
- **A debt that waits is asked about exactly once more, at the next stop, for the same row and amount.** Nobody is told to wait at the last stop, so none is left after it (trip.stet, stop.stet).
  - Who waits is just as "Running short of change" says, and nobody does with the switch off (debt.stet, trip.stet).
- **A wrong amount at a waiting row counts against memory, and that row is never marked as a bad sum.** Memory falls a step unless it's at the bottom. Sending only the old debt's amount never raises the sums, unless a new debt is that amount too (fairness.stet).
- **Taking R120 for R150, or R150 for R120, in a row's change counts against memory, and that row is never marked as a bad sum,** whatever else was paid or answered. Memory falls a step unless it's at the bottom (fairness.stet).
- **Only "Say again?" brings back a finished call,** or shows an old debt among the calls, where it goes first. The stop remembers that you asked (stop.stet).
  - Sending change sets that row's amount, and taking it back empties that row. The only other thing that either can do is bring on a latecomer who hasn't called yet.
- **An answer is marked right exactly when it is right:** a row's change when it's what that row is owed, and the driver's total when it's the fares. Every other verdict fits what you sent, and so does the row, note or number of people that it names (change.stet, driver.stet). A stop is "Right to the cent" exactly when every answer is right (fairness.stet, wording.stet).
- **Each skill steps up or down as "How mistakes are told apart" says,** so it falls only for a mistake of its own kind. One case is left open: after right change went to a wrong row, the sums are proved not to fall, and to stay if a row got a bad sum, but not whether they rise otherwise (fairness.stet).
- **Forgetting a row, miscounting a group, mixing up R120 and R150 in a row's change, misremembering a waiting row's amount or losing count never makes the sums easier,** if the driver's total is right or is one of these (fairness.stet):
  - A whole number of fares, up to four for each row that paid.
  - The fares, over or under by exactly the old debt.
  - What your change leaves of all the money, or of the money from the rows that you sent it to. An old debt counts as money from its row.
- **Each stop is dealt from your two levels, except that the sums are never more than two levels below where the trip began.** Its calls are chosen from all that the sums level allows at the trip's fare, and memory sets how many come before any latecomer. An old debt takes the place of one, but never the only one. A trip's fare is one of its starting level's (dealer.stet, trip.stet).
- **A call is chosen so that its change isn't the same as an earlier debt at that stop, or R10 from it, whenever its row has such a call** (dealer.stet). That it always has one, and that the dealer passes on all the earlier debts, are only tested.
- **Recording a stop moves the levels by that stop's marks,** and adds it to the latest 40 (logbook.stet).

So some slips of memory can still be called bad sums, and lower the sums. They include a group that's taken for five or more, a note that's misheard by R10, a driver's total that's out by a misremembered old debt or by an old debt and a forgotten row together, and a misremembered old debt that you send to a row that has just paid.

**Proved of the page,** on Stet's experimental model of it (app.stet, game.stet):

- Starting a trip and driving on both deal from the saved levels, apart from that floor, and a trip starts with the saved "Run short of change".
- A call isn't counted as heard, and "Next stop" doesn't carry a debt on, until the page has noted that it was shown for a second. Timing that second is only tested. Every timed pace is longer than it (pace.stet).
- Only the current stop's marks are ever recorded. Nothing but recording a stop or changing a setting writes to the browser's storage.

**Checked at run time:** saved levels that are out of range are set aside when they're read.

**Only tested:**

- That the page really draws the call on show, for its full time and not in a hidden tab. One test pauses, hides and replays at random, and compares the review with the calls that it saw. Others check that each call is in sight and readable, in windows from 320 by 260 up.
- That no debt is asked about unless its call was on the screen for a second, whatever is pressed and at any pace. One test presses at random moments and times each call. Others check when "Got it" is ready, and that it keeps the focus.
- That nothing else on the page acts as "Say again?", or draws a finished call again. The same random presses check that.
- That the review draws the row and the amount that wait, in sight in windows from 320 by 260 up, and that the next stop draws nothing of them unless you ask. Also that the page only changes stops by driving on, that the cash-up comes only after the last stop, and that ending a trip drops the debt.
- That the cash-up draws the bag's line just under the line about what came forward, and whole on a phone 360 px wide, even at the largest amounts.
- That a marked stop reaches the saved levels exactly once, and that two steps make a level.
- The routes themselves: that a higher level has no smaller fares, groups or notes. Also that a level's calls all come up, that nobody pays with a note that they could have kept, and that change which is R10 out is a bad sum.
- That no two debts at a stop are the same or R10 apart, counting an old one, whatever another tab does to the levels. One test deals whole trips from random levels. Another goes through every fare and every level that a trip can deal from, and checks that no debts can leave a row without a call that's apart from them.
- Whether an unpaid row is called "Forgotten" or "Still waiting" at a stop with a mix-up, whether a total then "follows on", and the cash-up's tally and counts, including that a debt which waited counts once.
- That the row and the amount that you enter are the ones that get marked, and that one press of Enter does one thing, wherever the focus is and however long it's held.
- Reading and writing amounts, and the rest of the wording, including the words of a call.
- Everything on the screen. The page tests play as a person would, reading the calls off the page and doing their own sums. They cover the review, the cash-up, the charts, saving, two tabs at once, and phone layouts, where no call may cover the fare.

**Neither:** how the voice sounds. The tests check what it's asked to say. The page has only been tried in Chromium, and not with a screen reader.

## The code

site/src/rules has the rules, with no state or views. There, bag.stet, fairness.stet and lists.stet hold only proofs. game.stet has the trip and its clock, answer.stet the answer that's being typed, and saved.stet what the browser keeps. The screens are in site/src/views, each with its own styles. player.tests is the simulated player that the page tests share.

It uses Stet's look and icons. It leaves out two parts that might have fitted:

- widgets/shortcuts ignores plain keys in a text field, and here the focus is nearly always in one.
- extra/data_table is for rows to sort and search. A stop's review is up to six explanations that have to stay in the taxi's order, so it's a list.
