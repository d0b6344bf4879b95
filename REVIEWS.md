# Reviews

## 2027-01-09, at 45a731b

One small bug, with the keyboard. I found none in the money, the marks, the levels or what's saved.

**What I tried**

- 45 whole trips in Chromium, on a desktop and on a phone either way up, with random slips, take-backs and replays, and "Run short of change" on and off. Every verdict, level, waiting row and bag line matched a separate model written from README.md.
- 20,000 trips on the rules alone. No two debts at a stop were the same or R10 apart, a dropped borrow was always a bad sum, and no wrong row or miscount lowered the sums.
- Double clicks, fast taps, odd amounts, a hidden tab, two tabs, a reload, and storage that's full or blocked. Also the longest calls in small windows and with large text.
- Not tried: the voice, a screen reader, or any other browser.

### Bug: after a click on the road, Enter doesn't send

- **Input:** at R19, the front seat calls "Two from forty" and the third row "One from twenty". Pick the front seat with ↓ and type 2. Click an empty part of the road above the rows, as you might to come back to the window. Press Enter. Then pick the third row with ↓, type 1, and press Enter.
- **Right answer:** the front seat holds R2 and the third row R1. README.md and the page both say that Enter sends, and the arrows, D and the digits do work after such a click.
- **What it did:** the first Enter did nothing, and gave no hint. The 2 stayed in the field, so the third row got R21. The review said "Forgotten" and "Wrong note", and memory fell. Enter is ignored in the same way at the driver's question.

### For the owner to decide

README.md names each of these gaps, and each can hurt a player.

1. **Any amount sent to a row that then has to wait is left out of the bag.** The third row was owed R154, and I sent it R9999. The review said "You sent R9999, which is R9845 too much", and that the row must wait. With every other answer right, the cash-up said "You sent back R804, so the bag balances." The ticket counts what every row held, this R9999 included. The question at the top of README.md is still open.
2. **Misremembering an old debt can still make the sums easier.** Both times the arithmetic was right, and the sums fell a step.
   - The back row had waited for R70, and I sent it R68. I took that off the R135 in fares, and told the driver R67, which was a "Bad sum". A total that's out by the exact debt is "Misremembered".
   - The front seat had waited for R85, and I sent R83 to the second row, which had just paid. That was a "Bad sum" too. The page can't tell this one from wrong subtraction.
