# Show Me the Flaw

Show Me the Flaw is a haggling card game about what silence gives away. A buyer and a seller each hold three secret facts about a rug. Neither can lie, but each may show only the facts that help their price, and the other draws conclusions from what's left unsaid. You can play against the page, or against a friend at the same screen.

After the rules, this file says [what's proved](#whats-proved), [what's only tested](#whats-only-tested) and [where the code is](#the-code).

## Starting it

The game is a web page of HTML and SVG, written in Stet. With Stet and Node 22.15 or later, run this command, and open http://127.0.0.1:8080.

    stet run --watch

Stet's pages are experimental, and this one has been tried only in Chromium.

## How to play

Choose one of three rivals, or [a friend](#playing-a-friend). A game has eight deals, each for a new rug. You sell in the first, and then buy and sell by turns. Whoever gains more over the eight wins.

**A rug's worth is the sum of six cards.** There's one each for its dye, knots, wool, pile, fringe and origin, and each is worth 20, 60, 100, 140 or 180, with equal chances. You see three, and your opponent sees the other three. The rug's picture changes as you learn about it.

**You take turns to name a price,** and the seller opens. A price is a whole number from 50 to 1200, and a deal has eight offers at most. In place of an offer, you can accept the price on the table, or walk away. The page won't send a counter that's no better for you than that price.

**With each offer, you show one of your cards or keep silent.** High cards help a seller, and low ones help a buyer. Silence suggests that your cards would hurt your price, so even a flaw can be worth showing, and you may show any card that you hold.

**Delay costs you both.** You share a bonus that starts at 160, and each counteroffer takes 20 off it.

**Your gain is half the bonus, plus what you made on the price.** The seller gains the price less the worth, and the buyer loses that, so a gain can be negative. If either side walks away, the bonus is 0, and neither gains anything.

After each deal, all six cards are turned over, and an account explains the gains. After the eighth, a ledger shows who won and what each side's silence earned.

### One deal

Open http://127.0.0.1:8080/?market=2, and choose Soraya. You're selling the Copper Kazak. You hold Bleeding dye (20), Braided ends (140) and Factory copy (60), which add up to 220.

1. Pick Braided ends, and ask 700. She now takes your three cards for 316.
2. She shows Matted wool (20), and bids 545. The bonus falls to 140.
3. Ask 600 in silence. The bonus falls to 120, and she now takes your cards for only 280.
4. She bids 530 in silence, and the bonus falls to 100.
5. Accept. She was hiding Tight knots (140) and Thick pile (140), so the rug was worth 520.

You each get 50 of the bonus, and the price was 10 above the worth. So you gain 60, and she gains 40. The account splits your 60 into four parts.

| Part | Gain | Why |
|-|-|-|
| Your half of the bonus | +50 | The bonus ended at 100. |
| What you kept face down | +60 | She took your cards for 280, and they came to 220. |
| What Soraya kept face down | 0 | The page took hers for 300, which was right. |
| Haggling | −50 | Those two guesses make 580, and you sold for 530. |

## The rest of the rules

### Reading silence

A face-down card is first guessed at 100. At each silence, a fully wary listener moves that guess halfway to the card that's worst for its holder. They take a card that's shown as a ceiling on the rest. The page's guesses for a person, such as "Your guess", are always fully wary.

What silence earned is how far the other side's last guess at the face-down cards erred in their holder's favor, in a deal that ended in a sale. A person's guess is taken to be the page's, since it can't know theirs. A buyer who takes the first price has said least of all, so their face-down cards count in the ledger, and move a rival's wariness.

### The rivals

- **A rival's wariness** runs from 3 to 10, and is how many tenths of a fully wary listener's doubt they act on. After a deal, it rises by one if your face-down cards fooled them, and falls by one if their guess erred against you.
- **They offer their guess at the worth, plus a margin,** part of which is a secret bluff. They read your cards and silences, but not your prices. The margin shrinks with the bonus, so their offer may improve even after a silence.
- **They show a card** just when it would move a fully wary guess their way more than silence would.
- **Their remarks** never contradict the cards that you've shown in that deal, though they may take a card for your best until you've shown a better one, which is higher when you sell and lower when you buy. A card that's weaker than your first gets a remark of its own.

### Playing a friend

"Play a friend" is for two people who pass one phone or laptop between them. The same rules apply to both, and the page never moves for either. The first named sells in deal 1, and gets the cards that a lone player would.

- **The two names** are trimmed, must have 1 to 12 characters, and must differ. An emoji or an accented letter is one character, however it's encoded, and "Ana" differs from "ana".
- **A cover comes before every turn,** and both may see it. It says "Pass to Ben", and gives the deal's number, the score, who sells, the bonus and every offer so far. Pressing "I'm Ben" opens his turn in that tab alone.
- **A turn is the usual screen,** from that friend's seat. It starts with no card picked, and with their own last price in this deal, or else the usual suggestion.
- **The cover comes back** as soon as an offer is made, or another tab moves the game on. A reload or a new tab starts covered, and so does a page that's returned to by Back or Forward. Switching to another tab or app doesn't cover a turn.
- **While a deal is open,** nothing on the page depends on a friend's face-down cards, except in a turn that was opened by pressing their name.
- **The account and the ledger** have no cover, and use names and never "you". "Rematch" starts a game in a newly drawn market, never the one just played, with the names in the other order.

### Deals so far

"Deals so far" is in the top bar on every screen of a game but the ledger. It opens a dialog with the ledger's table, up to the deal that the top bar counts, and the ledger's sentence, which adds up the last three columns. That sentence's two gains are always the score in the top bar. The table always opens in the order of the deals, and sorts by any column.

- **An open deal's line gives nothing away.** It has the rug, and how many cards each side has face down so far. Its worth is "hidden", its price is "not yet", and its gains and bonus are dashes. Those sort last either way, and add nothing to the sentence.
- **Looking never changes the game,** and doesn't count as opening the ledger. "Close", Escape or a click outside puts you back where you were, with your card and your price. A reload closes it too.
- **It keeps up** with the rival and with other tabs. It goes when another tab opens the ledger or gives the game up, even for a new one in the same market, and it doesn't come back by itself. A new game with the same market, players and moves so far counts as the same game.

### Sharing and saving

A market is a numbered set of eight rugs. "Share these rugs" copies a link that deals the same eight to anyone who follows it, whoever they then play.

One game is saved in your browser, whether it's against a rival or a friend, and every tab shows it. Until its ledger has been opened, the page asks before "New game" or a shared link replaces it. During play it asks whether to give up, and after the eighth deal it asks "Leave without opening the ledger?". "Give up" still counts if the rival ends the eighth deal while that question is open.

If another tab has played on or started a newer game, then a move, "Open the ledger", "Give up", "Leave", "Play again" or "Rematch" does nothing but bring the page up to date.

### Keyboards, small screens and high contrast

- **A cover or an account takes the focus on its heading,** where Enter and the space bar change nothing, and one Tab reaches the button that goes on. A double click or a repeated key never carries on through a cover.
- **An account comes into view** however the deal ends, and after a reload. If a dialog is open, the view and the focus wait until it has closed. Closing "Deals so far" leaves the focus where closing "How to play" would.
- **The ledger's table** has rows in a window over 768 wide, and otherwise a card for each deal. Either way, every figure has its heading or label, and needs no sideways scrolling. In "Deals so far", the cards scroll between the title and the sentence.
- **On a phone, the top bar** is no taller for having "Deals so far". Where room is short, it drops its icon and stacks the game's name.
- **In a high-contrast theme,** both charts take the theme's color for their lines and their words, apart from the prices on their tags. Each key keeps the color of its bars.

### Limits

- The game doesn't guard against cheating. The page can't tell which friend pressed a name, and anyone can read the hidden cards in the browser's storage, or play a shared market twice.
- A saved game isn't replayed when it's loaded. One that's been edited by hand can hold other grades, prices or wariness than play would have given, and then its rugs needn't be its market's.
- A save that can't be read is dropped without a message.
- Names that only look alike or blank are allowed, as when one has a zero-width space.
- Emoji that are joined count as one character, and can't be broken across lines. If they're wider than their place, the ledger cuts them off, and the haggling and the cover may scroll sideways.
- A typed price beyond the chart's scale is drawn at its edge until it's offered.

## What's proved

These hold for every deal, and between friends too unless they speak of a rival. The last is about the page's handlers, and the rest are about the rules and the remarks. Nothing that the page draws is proved.

**Cards, moves and gains**

- **Revealed cards are true.** A card that a side shows is one that it was dealt, and it's shown only once. A rug has one card for each aspect.
- **The worth never changes during a deal.** It's the sum of the six cards, and it's always within the range that's worked out for you.
- **The two gains add up exactly to the remaining bonus,** in each deal that's over and in the ledger's totals. The bonus and each gain are the amounts given above. At a price equal to the worth, both sides gain, and equally.
- **An account adds up.** The four parts of a gain add up to that gain. What silence earned is the amount given above, and the ledger credits it to the right side.
- **Just the moves that the rules allow are taken.** The sides take turns, accepting keeps the price that was offered, a refused move changes nothing, and there's no ninth offer or ninth deal. You sell and buy by turns against one opponent, and the ledger opens only after the eighth deal.
- **A market has the same eight rugs for everyone** who starts a game in it, whoever they play and whatever moves are made.

**The rivals**

- **Their offers take account of your silence.** Each is priced on their guess at the worth.
  - A silence never moves that guess your way, and the counter to it is no better for you than they'd have named at that point without hearing it.
  - While you've shown nothing, every silence moves the guess against you. Any counter to a silent first offer is worse for you than three average cards would get.
  - A card that you show counts once, at its true value. Your prices can decide whether they counter, but not with what.
- **They can't peek.** With the same cards, wariness and bluff, they answer the same offers with the same move, whatever you're hiding.
- **They play sensibly.** Their moves are legal, and a counter is always better for them than the price that it turns down. They never offer or accept a price that they expect to lose by, where what they expect is what the deal would pay if their guess were right. They take any price that they expect to give them the whole bonus, and walk away only from an eighth offer that they expect to lose by. They show a card by the rule above.
- **The game makes the move that they chose,** from their own cards, the offers so far and their wariness in that deal. Between deals, that wariness changes as described above.
- **Their remarks fit the cards that you've shown.** One that has the word "best" comes only after a card, and only if you've shown no better one in that deal. The remark for having shown nothing, a weaker card or all three comes only when that's so. While a deal is open, no remark depends on a face-down card.

**Friends, and the deals so far**

- **Friends play by one set of rules.** The first named sells in the odd deals, a move is made for the side whose turn it is, and a rival's code never moves for either. Both are listened to with full wariness. A rematch has the names in the other order, and another market.
- **Friends keep their secrets.** A game has a cover just while friends are haggling. The cover's facts and the score are the same whatever cards are face down. A turn belongs to the friend who's to move, and the cards and offers that they know are the same whatever the other is hiding.
- **The deals so far give nothing away, and add up to the score.** An open deal's figures are the same whatever cards are face down, and have no worth, price, gains or bonus. A finished deal has its true ones. At any point in a game, the last three columns add up to the totals that the score and the sentence are drawn from.

**Keeping your game**

- **A tab that's out of date can't replace newer play.** It can't replace the game once another tab has dealt a new rug, made an offer for you, or made any move between friends. Nor can it drop an unopened ledger that it took to be open, or open another game's ledger. The proof leaves out one case, in which all you've done in the other tab is to accept a rival's price or walk away from them.
- **Leaving a game whose ledger is unopened takes a yes.** On every screen and in every tab, it's replaced only after you've agreed to a question.

## What's checked as the page runs

A saved game is checked each time that it's loaded. The page starts afresh if it has a false card, a card shown twice, two cards for one aspect, offers out of turn, too many offers or deals, an earlier deal left open, roles that don't alternate, a change of rival, both a rival and friends or neither, a name of the wrong length, one name twice, or a ledger that's open early.

## What's only tested

- **The page passes your moves to the rules,** with the game that your tab last knew. It won't send a bad price, or a counter that's no better for you.
- **It draws the right figures.** The cards, the rug, both charts, the score and the ledger are compared with figures worked out by hand. That covers the deal above, the counts of hidden cards, each line's number and rug, and who's said to have won or profited.
- **It draws no secrets.** Pages that differ only in cards that should be hidden have the same words and markup.
- **A turn opens only when its name is pressed.** The cover holds against double clicks, held keys, reloads, dialogs, other tabs, tabs that have slept, and Back and Forward.
- **Your game is kept.** The right question is asked, no one press clears the save, and no control in a tab that's out of date changes a newer game.
- **Old links and saves work.** A link carries its market. The first release's save loads, deals the same rugs, and is saved again as the same text.
- **The chances are even,** over 40,000 rugs, for grades, pairs of grades, places in the hands and bluffs.
- **The rivals' margins** are the intended size, and so is each change that a later silence or a shown card makes to a guess.
- **Names, "Deals so far" and the focus** follow their rules above.
- **Every screen fits** at widths from 320 to 1600, even with the longest names. On a phone, the cover's button and the whole account are in view. The line of the guess or the worth breaks around the chart's labels.
- **High contrast is readable.** In dark and light, each letter of both charts, and that line, has a contrast of at least 4.5 to 1.

The usual colors, faces and animations have only been looked at. That each remark's words suit its occasion has only been read over.

## The code

    stet prove          # proves the claims
    stet test           # runs the tests, a few of them in Chromium
    stet test --scripts # also runs the scripts in test/, which need Python 3.10 or later
    stet release        # writes the site to site/dist, to be served at the top of a site

The ledger's table is tested at about ten widths for each rival and six pairs of names. To try every width, give test/ledger_widths.py the argument 1, and a built site in SITE.

| Where | What |
|-|-|
| site/src/rules | The rules and their claims, with no vars or views |
| site/src/app.stet | Which screen is drawn, and when a tab that has slept catches up |
| site/src/session.stet | Keeping the game in the browser, asking before it's replaced, and the rival's pause before answering |
| site/src/invitation.stet | Links to a shared market |
| site/src/views | The screens and drawings, each with its styles. The remarks and their claims are in banter.stet |
| site/src/pages.tests | The helpers that the page's tests share |
| test | Scripts that drive the built site in Chromium, for what a page test can't reach: labels that a style sheet draws, a page that's kept for Back, forced colors and a refusal to copy |

The code uses these words in one sense each.

- A **side** is the seller or the buyer in one deal.
- A **party** is the **player** or the **opponent**, and keeps a score through the game. The player is whoever plays alone, or else the first named friend. Only in a friend's turn does whoever's to move take the player's seat.
- A **rival** is a character that the page plays.
- A **friend** is one of two people who share a screen.

The page uses Stet's look, icons, dialog and data table. It leaves out widgets/tooltips, since every hint is in plain view, where a finger can use it too. It leaves out widgets/shortcuts, since a turn has only a few controls, and Tab and Enter reach them. It leaves out avatar too, since a friend's whole name stands in place of a face, in their color.
