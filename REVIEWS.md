# Reviews

## 2027-01-08, at 5502fc6

Two bugs, both in how the ledger between friends is laid out. I found no wrong figure, leaked card or lost game, and no bug in "Deals so far".

### Bugs

1. **From 720 to 768 wide, the ledger between friends has no labels on its figures.** The last session's closing note mentions this too.
   - Input: open `/?market=2`, and play Ana against Ben. Ana asks 600, Ben bids 430 and shows his wool, Ana asks 540 and shows her fringe, and Ben accepts. End the other seven deals in any way, and open the ledger at 768 by 1024 (a tablet) or 740 by 360 (a phone on its side).
   - Right: "Worth 520", "Price 540", "Ana hid 2" and so on, as at 719 wide, or against a rival at 768. Without them, nobody can tell the worth from the price, or whose gain is whose.
   - Seen: under the rug's name, a bare column of 520, 540, 2, 2, +80, +40, 120, with no labels or headings. Every deal is like that.
2. **On a wider tablet, long names push the ledger's bonus out of view.** This one is minor.
   - Input: the same game between Christopher and Alexandra, with the ledger at 820 by 1180.
   - Right: all nine columns can be read, as they can for Ana and Ben. README.md says that the longest names fit at widths from 320 to 1600.
   - Seen: the last heading is cut to "Bon", and a bonus of 120 shows little more than its "1", until the table is scrolled sideways. It's too wide at 769, 800, 820 and 844, and fits at 900.

### For the owner to decide

- **Against a rival, the ledger's table scrolls sideways** at widths from 769 to 1025. At 820, "Soraya's gain" and "Bonus" are wholly out of view, and the table looks complete without them.
- **A name can be invisible, or look just like the other.** A zero-width space is taken as a name, and the cover then says only "Pass to". "Ana" can play "Ana" with such a space after it, as pasting might leave.
- **An open turn stays open if you leave the page and come Back.** Whoever presses Back sees that hand, with no cover. README.md promises one only after a reload or in a new tab.
- **A save that can't be read goes without a word.** With one that's cut short, the page shows the first screen, as if there had been no game.
- **"Deals so far" stays open when its game is given up for an identical one,** such as an unplayed game in the same market against the same rival. README.md says so, though the ticket says that it goes. Its lines are still right.

### What I tried

All of it was on the built page, in Chromium.

- 24 whole games of random moves and reloads, against each rival and between friends, in markets that included 0 and 99999. The lines, the score, the sentence and what silence earned all matched a separate model, in 303 looks at the dialog or the ledger and 606 sorts. Looking never changed the save.
- Double clicks and double taps on "Next rug", "Close", "Got it" and "Keep playing" in 12 sizes of window, and outside the dialog over "Accept" and "Walk away". None made a second move or opened a hand.
- Two tabs, a link over a saved game, Back and Forward, and storage that's full or blocked.
- Names with markup, quotes, control characters, joined emoji, Arabic and Hebrew. Odd prices, and odd markets in a link.
- The top bar against the build before the ticket, at some 80 widths. It's no taller on any phone. The dialog at 320 wide, on its side, and in dark mode.

## 2027-01-09, at a857d02

I found no new bug. The code hasn't changed since the review above, so its two bugs are still open. That one looked mostly at the ledger and "Deals so far", and this one at the haggling and each deal's account.

### For the owner to decide

None of these changes a gain or loses a game. Each is in market 2's first deal.

- **In a dark high-contrast theme, the chart is hard to read.** With forced colors on, "your guess", "true worth", the worth's line and the current bonus are nearly black on black. The words beside the chart still give those figures.
- **A typed price that's beyond the chart's scale is drawn at its edge.** Type 1200 without offering it, and a tag that says 1200 stands over the tick for 900. The scale stretches only once the offer is made.
- **On a phone, extreme prices make the chart's ticks overlap.** Between friends at 320 wide, ask 1200 and bid 50, and the last four read "900100011001200".
- **Ilyas can call a card your best after he's seen a better one.** Ask 900 and show your fringe (140), and then ask 900 and show your dye (20). He says "A poor card, and still your best."
- **With very large text, the first screen scrolls sideways on a phone.** At 360 wide, it's 433 wide if the browser's font size is 24. It fits at 20.

### What I tried

All of it was on the built page, in Chromium.

- 30 whole games of random moves, against each rival and between friends, at widths from 320 to 1600. In 830 turns and 240 accounts, these all matched a separate model: the guesses, the range of the worth, the forecast for a card or a silence, the gains on the buttons, the slider, the rivals' prices, who walked away, and the four parts of each gain.
- The case that the proof about tabs leaves out. "Give up" kept the game after another tab had accepted a rival's price, or walked away. Two tabs that offered at once agreed afterward, all eight times.
- Storage that fills up in the middle of a game, and then has room again. The page says that it couldn't save, plays on, and saves it all at the next move.
- A tab that's frozen or left while the rival thinks, coming Back after another tab has played on, and Back or Forward while a question is open.
- A deal of eight offers by keyboard alone, Enter while an input method is composing, and quick taps on "Raise".
- Quick and slow double presses on "Start", "I'm Ana", an offer, "Accept", "Open the ledger", "Rematch", "New game", "Give up", "Play again" and a rival, in five sizes of window. None did a second thing.
- The cover, a turn and the account at 21 widths, with names of 12 emoji and scores in the thousands. The page never scrolled sideways, and no words overlapped outside the chart.
- A game, "Share these rugs" and a rematch over plain HTTP, as on a home network.
