# Reviews

## 2027-01-09, at 45a731b

One small bug, with the keyboard. I found none in the money, the marks, the levels or what's saved.

**What I tried**

- 45 whole trips in Chromium, on a desktop and on a phone either way up, with random slips, take-backs and replays, and "Run short of change" on and off. Every verdict, level, waiting row and bag line matched a separate model written from README.md.
- 20,000 trips on the rules alone. No two debts at a stop were the same or R10 apart, a dropped borrow was always a bad sum, and no wrong row or miscount lowered the sums.
- Double clicks, fast taps, odd amounts, a hidden tab, two tabs, a reload, and storage that's full or blocked. Also the longest calls in small windows and with large text.
- Not tried: the voice, a screen reader, or any other browser.

### Bug: after a click on the road, Enter doesn't send

- **Input:** at R19, the front seat calls "Two from forty" and the third row "One from twenty". Pick the front seat with ↓ and type 2. Click an empty part of the road above the rows, as you might to come back to the window. Press Enter. Then pick the third row with ↓, type 1, and press Enter.
- **Right answer:** the front seat holds R2 and the third row R1. README.md and the page both say that Enter sends, and the arrows, D and the digits do work after such a click.
- **What it did:** the first Enter did nothing, and gave no hint. The 2 stayed in the field, so the third row got R21. The review said "Forgotten" and "Wrong note", and memory fell. Enter is ignored in the same way at the driver's question.

### For the owner to decide

README.md names each of these gaps, and each can hurt a player.

1. **Any amount sent to a row that then has to wait is left out of the bag.** The third row was owed R154, and I sent it R9999. The review said "You sent R9999, which is R9845 too much", and that the row must wait. With every other answer right, the cash-up said "You sent back R804, so the bag balances." The ticket counts what every row held, this R9999 included. The question at the top of README.md is still open.
2. **Misremembering an old debt can still make the sums easier.** Both times the arithmetic was right, and the sums fell a step.
   - The back row had waited for R70, and I sent it R68. I took that off the R135 in fares, and told the driver R67, which was a "Bad sum". A total that's out by the exact debt is "Misremembered".
   - The front seat had waited for R85, and I sent R83 to the second row, which had just paid. That was a "Bad sum" too. The page can't tell this one from wrong subtraction.

## 2027-01-09, a second review, at e412a3b

One small bug, which takes two tabs. I found nothing new that goes wrong in one tab. The code hasn't changed since the review above, so its bug and its two questions still stand.

**What I tried,** on the released page in Chromium unless it says otherwise

- The voice, by recording what the browser is asked to say through a pause, an ended trip, a waiting debt and "Say again?". Also a browser with no voices, and one with no speech at all.
- Whole trips with no mouse, typing on while a latecomer cuts in, pasting odd text, and mixing the keypad with the keyboard.
- What lies under the pointer after each button that changes the screen, in 13 sizes of window. Double clicks and taps on "Got it" and "Back to the change" pressed nothing on the next screen.
- Leaving the page during a call and coming back, a six-second freeze during a call, saved data from before "Run short of change", and high contrast.
- About 16,000 random presses, keys and resizes, over 109 stops. Nothing crashed or hung, and no review had a call that hadn't been on the screen.
- Every deal of a separate model of the dealer, at every fare and level. At the levels that one tab can reach in a trip, no two debts are the same or R10 apart.
- Not tried: how the voice sounds, or whether it finishes a long call at "Rush hour", since this machine has no voice. Nor a screen reader, or any other browser.

### Bug: lowering the sums in a second tab deals debts that are the same, or R10 apart

- **Input:** start a trip at sums level 8 with five open debts, and play its first stop. In a second tab, press "Easier sums" down to level 1. Go back, and press "Next stop". The fare was R38.90. The third row called "One from forty", and I dropped a borrow and sent it R11.10 for R1.10.
- **Right answer:** "Bad sum", with no step down for memory. README.md says that "no two rows are owed the same, or amounts that are just R10 apart", so that such a slip isn't read as a mix-up.
- **What it did:** the front seat and the back row both called "One from fifty", and were both owed R11.10. My slip was a "Wrong row", under "Good sums, but memory slipped". Memory fell and the sums rose. On another trip, at R43.70, three rows were owed R6.30.
- **How likely:** not very. In the model it takes a drop of three levels or more, and README.md says that the rule is tested only at a route's own fares.

### For the owner to decide

Two more slips of memory lower the sums, though the arithmetic is right. Both follow README.md's rules.

1. **Taking R150 for R120 is a "Bad sum".** At R29.50, the back row called "Four from a hundred and fifty". I sent R2, which is right from a hundred and twenty. The review said "You remembered, but a sum slipped", the sums fell and memory rose. It's a "Wrong note" only if another row paid R120 at that stop. From level 6 up, both are dealt, and they differ by one word.
2. **Two slips of memory in the driver's total make a "Bad sum".** At R23, nine people paid, and the front seat had waited for R154. I forgot a row of one, took the old debt off the other eight fares, and told the driver R184 − R154 = R30. The sums fell a step. Neither slip lowers them alone.
