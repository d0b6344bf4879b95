# Fares From the Back Row

A mental arithmetic drill for the *gaatjie*, the fare collector on a Cape Town minibus taxi. Several groups pay at once, others shout across them, and the page tells your bad sums from your forgotten debts. It runs in the browser with no server. It's written in Stet, whose pages are experimental.

    stet run --watch    # serves it at http://127.0.0.1:8080, and needs Node 22.15 or later
    stet prove          # proves the claims
    stet test           # runs the tests, some of them in Chromium
    stet release        # writes the site to site/dist

## How to play

A trip is four stops at one fare. At each stop:

1. **Catch the calls.** "Three from a hundred" shows beside its row for a few seconds.
2. **Send back the change.** Pick a row, type its change, and send it. Sometimes a latecomer cuts in. Until you've answered the driver, you can replace an amount or take it back. With a keyboard, ↑ and ↓ pick the row, Enter sends, and D finishes.
3. **Tell the driver** what he should hold from this stop, and read what went wrong.

On the first screen you can set either level, choose the pace (one has no time limit), and have the calls said aloud. The browser keeps your levels and your last 40 stops. A reload ends the trip. The places are real, and the fares are made up.

## How mistakes are told apart

An answer gets the first of these that fits.

| What a row got | It's called | It counts against |
|-|-|-|
| Its change | Right | |
| Nothing, because its change went to another row | Still waiting | Counted at that other row |
| Nothing | Forgotten | Memory |
| Another row's change, or money when it never paid | Wrong row | Memory |
| The right change for another number of people | Miscounted group | Memory |
| The right change from another note, more than R10 apart | Wrong note | Memory |
| Anything else | Bad sum | Sums |

A wrong total for the driver costs nothing more if it follows from the change that you sent. Otherwise it's a miscount if it's a whole number of fares, and a bad sum if it isn't. That number can be up to 15, or four for each row that paid if that's more. "I've lost count" counts against memory.

The page only sees your answer, so a bad sum that happens to equal another row's change is read as a wrong row, and a wild guess is read as a bad sum.

**Sums** has eight levels, which set the fare, the size of the groups and the notes. The fare changes only between trips. **Memory** has five, and is the number of debts that are open at once. A level is two steps. After each stop, a skill goes down a step if there was a mistake of its kind, and otherwise up. There are three exceptions:

- The sums don't go down at a stop where any right change went to a wrong row, even if there was a bad sum too.
- The sums don't go up unless some group's change was worked out right.
- Memory doesn't go up if you pressed "Say again?".

## The rules it keeps

**Proved,** for every input, of the code in site/src/rules:

- **Money handed forward equals fares plus change owed, to the cent,** for each call and for any list of calls (call.stet, books.stet).
- **The right change sent to the wrong row counts against memory and never makes the sums easier.** Memory falls a step unless it's at the bottom, and the sums don't fall, whatever else was answered at that stop (progress.stet).
- **Every debt asked about was shown earlier in the trip.** A stop's marks and the driver's total come only from calls that were heard. A call is only heard by first being the one on show, and nothing is asked while a call is on show (earshot.stet, stop.stet). That the page really draws the call on show, for its full time and not in a hidden tab, is only tested.
- Change is marked right exactly when it's what that row is owed, and the driver's total exactly when it's the fares. Change for the wrong number of people is named as a miscount, unless it's also another row's change (change.stet, driver.stet).
- Each skill falls only for a mistake of its own kind, and someone who only forgets rows, miscounts groups or loses count never gets easier sums (progress.stet).

**Only tested:**

- Which mistake is named in the other cases, including every wrong total for the driver.
- That a bad sum does lower the sums, and that a marked stop reaches the saved levels exactly once.
- That the calls dealt follow the two levels, and that no row pays twice at a stop.
- Reading and writing amounts, and all the wording.
- Everything on the screen. The page tests play as a person would, reading the calls off the page and doing their own sums. They cover the review, the cash-up, the charts, saving, two tabs at once, and phone layouts.

**Neither:** how the voice sounds. The tests check what it's asked to say. The page has only been tried in Chromium, and not with a screen reader.

## The code

site/src/rules has the rules, with no state or views. game.stet has the trip and its clock, answer.stet the answer that's being typed, and saved.stet what the browser keeps. The screens are in site/src/views, each with its own styles. player.tests is the simulated player that the page tests share.

It uses Stet's look and icons. It leaves out two parts that might have fitted:

- widgets/shortcuts ignores plain keys in a text field, and here the focus is nearly always in one.
- extra/data_table is for rows to sort and search. A stop's review is up to six explanations that have to stay in the taxi's order, so it's a list.
