# Fares From the Back Row

This page is a mental arithmetic drill for the *gaatjie*, the fare collector on a Cape Town minibus taxi. Several groups pay at once, others shout across them, and you send back everyone's change. The page then tells your bad sums from your slips of memory, and makes each skill harder or easier by itself. The places are real, and the fares are made up.

It runs in the browser with no server, and is written in Stet, whose pages are experimental. With Stet and Node 22.15 or later, run this in the project's folder, and open http://127.0.0.1:8080.

```sh
stet run --watch
```

`stet prove` proves the claims, and `stet test` runs the tests, some of them in Chromium. `stet release` writes the site to site/dist.

## One stop

The fare is R12. Three rows call in turn, and each call is gone after a few seconds. You pick rows and send them change, and then tell the driver that he should hold R72, for six fares. The review shows how you did.

| Row | Its call | Its change | You sent | The review says |
|-|-|-|-|-|
| Front seat | "One from twenty" | R20 − R12 = R8 | R8 | Right |
| First row | "Two from fifty" | R50 − 2 × R12 = R26 | Nothing | Forgotten |
| Third row | None | None | R7 | Wrong row |
| Back row | "Three from a hundred" | R100 − 3 × R12 = R64 | R8 | Wrong row |

The driver's total is right, since R170 came forward, which is R72 in fares and R98 in change. None of the mistakes was in subtracting, so the headline is "Good sums, but memory slipped". Your sums go up a step, and your memory goes down one.

## The rules

### Playing

A trip is four stops at one fare, and ends with a cash-up. A reload ends it early. On the first screen you can set either level, choose the pace, have the calls said aloud, and run short of change. The browser keeps those settings and your last 40 stops.

No row pays twice at a stop. A latecomer sometimes cuts in, but not until some change has gone back, and not while their own row holds any. One who never calls isn't asked about. Only "Say again?" brings back a finished call.

At any pace, a call isn't over until it has been on the screen for a second, even if it's late or repeated. One that's cut short by a hidden tab starts afresh. At "Wait for me", it stays until you press "Got it". During that first second the button looks unavailable but keeps the focus, and a press is dropped, costs nothing and doesn't restart the second.

You can replace an amount or take it back until you answer the driver, and only what each row holds then counts.

With a keyboard, ↑ and ↓ pick the row, Enter sends, and D finishes. Enter works at both questions even after a click on the road, but on a focused button it presses just that button. Holding it down counts as one press.

### Marking

A row gets the first of these marks that fits.

| What the row got | Its mark | It counts against |
|-|-|-|
| Its change | Right | |
| Nothing, because its change went to another row | Still waiting | Counted at that other row |
| Nothing | Forgotten | Memory |
| Another row's change, or money when it was owed none | Wrong row | Memory |
| Any other amount for an old debt | Misremembered | Memory |
| The right change for another number of people, from one to four | Miscounted group | Memory |
| The right change from a single banknote or another row's money, more than R10 from what was paid | Wrong note | Memory |
| The right change from R150 when R120 was paid, or the other way round | Wrong note | Memory |
| Anything else | Bad sum | Sums |

An *old debt* is one that has waited since the stop before, as "Running short of change" explains. It counts as its row's change, but the note that it came from isn't "another row's money".

The driver should hold this stop's fares alone. His total also gets the first mark that fits.

| What you told him | Its mark | It counts against |
|-|-|-|
| "I've lost count" | Forgotten | Memory |
| The fares | Right | |
| What your change leaves of all the money, or of the money from the rows that you didn't forget. An old debt counts as money from its row | Follows on | |
| The fares, over or under by exactly the old debt | Misremembered | Memory |
| A whole number of fares, up to 15, or four for each row that paid if that's more | Miscounted group | Memory |
| Anything else | Bad sum | Sums |

### What the page can't tell

The page sees only your answer, so it can take a bad sum for a slip of memory. One that equals another row's change is a wrong row. To keep that rare, no two debts at a stop are the same or R10 apart, counting an old one. R30 too much at a row that paid R120, or R30 too little at one that paid R150, is a wrong note.

It can also take a slip of memory for a bad sum, and lower the sums. Unless the amount fits an earlier line of its table, these are all bad sums:

- You guess wildly, or send the whole note back.
- You take a group for five or more, though no row seats five.
- You mishear a note by just R10, such as forty for fifty, which looks like a dropped borrow.
- You send a misremembered old debt to a row that has just paid.
- Your total is out by a misremembered old debt, or by the old debt and something else too, such as a forgotten row.

### Levels

**Sums** has eight levels, which set the fare, the size of the groups and the notes. **Memory** has five, and is the number of debts that are open before any latecomer. A level is two steps. After each stop, a skill goes down a step if there was a mistake of its kind, and otherwise up, with three exceptions:

- The sums don't go down if any right change went to a wrong row, even beside a bad sum.
- The sums don't go up unless some group's change was worked out right. Recalling an old debt isn't a sum, wherever it goes.
- Memory doesn't go up if you pressed "Say again?".

Each stop is dealt from your saved levels, at the fare that the trip began with. But a trip never deals from more than two sums levels below its start, which is as far as its own stops can take it. If another tab puts the saved level under that floor, the saved level is still the one that's shown, moves with the marks, goes in the history and starts the next trip.

### Running short of change

"Run short of change" carries a big debt through the next stop's calls. The switch has its own box and a line that explains it. It starts off, and a trip keeps the setting that it began with.

At any stop but the last, if at least two rows call before any latecomer, the one of them that's owed most must wait, provided that it's owed R50 or more. A tie goes to the row nearer the front. You answer and are marked as usual, and only the review says who waits, in a notice that ends "Anything you sent it stays in the bag." In place of its thanks or complaint, the row shouts its right change, as in "You owe me R64!", whatever you sent. Like the rest of the review, that isn't spoken. "Next stop" does nothing until this has shown for a second, which starts again if a hidden tab cuts it short.

At the next stop, the old debt takes the place of one call, but never the only one. Its row doesn't call, even as a latecomer. You pay it like any other change, and it never waits twice. Ending the trip early drops it at no cost.

Nothing shows the old debt before the review unless you press "Say again?". Its shout then comes first, and is shown, held and spoken like any repeated call. From that press until the shout is over, the panel says "Someone’s still waiting", or "Pulled over" in a pause. At every stop of such a trip, the driver's hint says to count only this stop's fares. The review lists the old debt in its row's place, with the stop that it came from, and leaves it out of the money that came forward.

### The cash-up

The cash-up adds up the four reviews. A debt that waited counts once in "Debts paid right", and is right only if it was right at both stops. "Misremembered" has its own advice, and appears in the cash-up's tally and the history's whenever it has happened.

Under the money that came forward, a line counts the bag: "You sent back R120, so the bag is R10 short." The bag is short if you sent more than the change that was owed and over if you sent less, by exactly the gap. Otherwise it balances. Mistakes can cancel out, and a shortage can be more than the driver's takings.

What you sent back is all that the rows held, even wrong rows and those that never paid. What you told the driver doesn't count. A row that must wait gets nothing until the next stop, so a slip there before it waits is marked, but costs no rands. Each trip's count starts from nothing, and changes no mark, level or saved data.

## What is proved

These hold whatever is dealt and whatever you answer. They're about the page's own record of a trip, so "shown" means shown according to that record. No proof rules out a crash. The files are in site/src/rules.

- **Money handed forward equals fares plus change owed, to the cent,** for each call, each review and the cash-up. A review counts just its own stop's calls, and their debts add up to its change. The cash-up counts each call once, and is the sum of the reviews (call.stet, books.stet, marking.stet, stop.stet, cash_up.stet).
- **The right change sent to the wrong row counts against memory and never makes the sums easier,** whatever else you answered (fairness.stet).
- **Every debt asked about was shown earlier in the trip.** Each call that's made is shown and then asked about exactly once at its stop, and nothing is asked while one is showing. Who may call, when a latecomer stays quiet, and what "Say again?" brings back are as the rules say, and the stop remembers that you asked (dealer.stet, earshot.stet, stop.stet, trip.stet).
- **Sending or taking back change sets just that row's amount.** All that it can do besides is bring on a latecomer who hasn't called (stop.stet).
- **An answer is marked right exactly when it is right,** and a stop is "Right to the cent" exactly when every answer is. Every other mark fits what you sent, and so does the row, note or number of people that it names (change.stet, driver.stet, fairness.stet, wording.stet).
- **Each skill steps as "Levels" says,** so it falls only for a mistake of its own kind. One case is left open. After right change went to a wrong row, the sums are proved not to fall, and to stay if a row got a bad sum, but not whether they rise otherwise (fairness.stet).
- **A wrong amount at a waiting row, or a mix-up of R120 and R150, counts against memory,** and that row is never marked as a bad sum. Sending only the old debt's amount never raises the sums, unless a new debt is that amount too (fairness.stet).
- **If you only forget rows, miscount groups, mix up R120 and R150, misremember a waiting row's amount or lose count, the sums never get easier.** Any total that you give must be the fares, whole fares up to four for each row that paid, the fares out by exactly the old debt, or what your change leaves of all the money or of the money from the rows that you sent it to (fairness.stet).
- **Who waits is as the rules say,** and nobody does at the last stop or with the switch off. The debt is asked about exactly once more, at the next stop, for the same row and amount (debt.stet, trip.stet, stop.stet).
- **The bag is counted and put in words as the rules say.** If every row got just its due, it balances, even if debts waited (bag.stet, wording.stet).
- **Each stop is dealt from the levels that it's given, apart from the floor.** Memory sets how many calls there are, allowing for an old debt, and they're chosen from all that the sums level allows. The trip's fare is one of its starting level's. A call's change isn't the same as an earlier debt or R10 from it, whenever its row has such a call (dealer.stet, trip.stet).
- **Recording a stop moves the levels by its marks,** and adds it to the latest 40 (logbook.stet).

Three more things are proved on Stet's experimental model of the page (app.stet and game.stet, in site/src).

- Starting a trip and driving on both deal from the saved levels, apart from the floor, and a trip starts with the saved "Run short of change".
- A call isn't counted as heard, and "Next stop" doesn't leave a review, until the page has noted that its time is up. Every timed pace is longer than a call's one second (pace.stet).
- Only the current stop's marks are ever recorded, and only recording a stop or changing a setting writes to the browser's storage.

Saved levels are checked as they're read, and any that are out of range are set aside.

## What is only tested

The page tests play as a person would, reading the calls off the screen and doing their own sums.

- **All that's drawn is only tested,** including the review, the cash-up, the charts and the phone layouts. Each call and the notice of who waits are in sight in windows from 320 by 260 up, and no call covers the fare. The bag's line is whole on a phone 360 px wide, even at the largest amounts. Nothing draws the old debt unless you ask.
- **Timing is only tested.** One test pauses, hides and replays at random, and checks that the review has just the calls that got their full time. Another presses at random moments and at any pace, and checks that each call gets its second and returns only for "Say again?". Others time "Got it" and "Next stop".
- **The controls are only tested.** The row and amount that you enter are the ones that get marked, one press of Enter does one thing, and the second half of a double click doesn't skip the driver's question or the cash-up. The page changes stops only by driving on, cashes up only after the last, and drops a waiting debt when a trip is ended.
- **Saving is only tested.** A marked stop reaches the saved levels exactly once, even with two tabs open, and two steps make a level.
- **That the debts are always apart is only tested.** The proof leaves open whether a row always has a call that's apart, and whether the dealer passes on all the earlier debts. One test deals whole trips from random levels, and another goes through every fare and level that a trip can deal from.
- **The routes are only tested.** A higher level has no smaller fares, groups or notes, and all of a level's calls come up. Nobody pays with a note that they could have kept, and change that's R10 out is a bad sum.
- **Some marks and counts are only tested.** These are the choice between "Forgotten" and "Still waiting" at a stop with a mix-up, whether a total then follows on, and the cash-up's tally and counts.
- **The rest of the wording is only tested,** including the words of a call, and reading and writing amounts.

The tests check what the voice is asked to say, but not how it sounds. The page has been tried only in Chromium, and not with a screen reader.

## The code

site/src/rules holds the rules, with no state or views. A `Trip` drives through its stops, and a `Stop` plays its calls. The stop's `Ledger` has what each row is owed and was sent. With the driver's total that makes an `Attempt`, which `mark` turns into the review's `Marking`. cash_up.stet and bag.stet add up the trip.

To read the promises about marks and levels, open fairness.stet. slips.stet defines their words, apart from the code that they check, and fairness_lemmas.stet and lists.stet only serve the proofs.

In site/src, game.stet has the trip and its clock, answer.stet the answer that's being typed, and saved.stet what the browser keeps. The screens are in site/src/views, each with its own styles. The page tests share the player in player.tests, which must never use the page's own sums, and witness.tests, which times the calls.

The page uses Stet's look and icons, and leaves out two parts that might have fitted. widgets/shortcuts ignores plain keys in a text field, where the focus nearly always is. extra/data_table is for rows to sort and search, and a review is up to six explanations that must stay in the taxi's order.
