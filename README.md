# Show Me the Flaw

A haggling card game about a rug, its secrets, and what silence gives away. It's a web page of HTML and SVG, written in Stet. Stet's pages are experimental, and this one has been tried only in Chromium.

    stet run --watch    # serves it at http://127.0.0.1:8080, and needs Node 22.15 or later
    stet prove          # proves the claims
    stet test           # runs the tests, a few of them in Chromium
    stet test --scripts # also runs the scripts in test/, which need Python 3.10 or later
    stet release        # writes the site to site/dist, to be served at the top of a site

## How to play

Choose one of three rivals, or [a friend](#playing-a-friend), and play eight deals, selling and buying by turns. A rug's worth is the sum of six cards, and you see three. On your turn, pick a card to show or keep quiet, and name a price. Or accept the rival's price, or walk away. The rug's picture changes as you learn about it, and ["Deals so far"](#deals-so-far) shows how the score came about. At the end, a ledger shows who won and what each side's silence earned.

However a deal ends, its account comes into view and its heading takes the focus, where Enter and the space bar leave the game as it is. A reload does the same, and if a dialog is open, it happens once that has closed. One Tab reaches "Next rug" or "Open the ledger".

The ledger's table has rows in a window over 768 wide, and otherwise a card for each deal. Either way, every figure has its heading or label, and needs no sideways scrolling. In a high-contrast theme, both charts take the theme's color for their lines and their words, apart from the prices on their tags, and each key keeps the color of its bars.

"Share these rugs" copies a link that deals a friend the same eight.

One game is saved in your browser, and every tab shows it. Until its ledger has been opened, the page asks before it replaces that game, whether by "New game" or by a shared link. During play it asks whether to give up, and after the eighth deal, "Leave without opening the ledger?". "Give up" still counts if the rival ends the eighth deal while that question is open. If another tab has played on or started a newer game meanwhile, a move, "Open the ledger", "Give up" or "Leave" does nothing but bring the page up to date.

## Playing a friend

"Play a friend" is for two people who pass one phone or laptop between them. It asks for two names. Each is trimmed, must have 1 to 12 characters, and must differ from the other. An emoji or an accented letter is one character, however it's encoded, and "Ana" differs from "ana". The first named sells in deal 1, and gets the cards that a lone player would, in a shared link's market too. This is the one saved game, and the same questions protect it.

- **The cover** comes before every turn, and both may see it. It says "Pass to Ben", and gives the deal's number, the score, who sells, the bonus and every offer so far. Its heading takes the focus, and one Tab reaches "I'm Ben". A double click or a repeated key never carries on through it.
- **A turn** is the usual screen from that player's seat, and an offer brings the other's cover at once. It starts with no card picked, and with that player's own last price in this deal, or else the usual suggestion. A reload or a new tab starts covered, and so does a page that's returned to by Back or Forward. Switching to another tab or app doesn't cover a turn. Uncovering one tab uncovers no other, and a tab is covered again when another moves the game on.
- **The rules** below apply to both players. The page never moves for anyone. Its guesses are fully wary for both, in every deal, and what silence earned is measured by them.
- **The account and the ledger** have no cover, and use names and never "you". "Rematch" starts a game in a newly drawn market, never the one just played, with the names in the other order. Like "Play again", it never replaces a newer game from another tab.

While a deal is open, nothing on the page depends on a player's face-down cards, except in a turn that was opened by pressing their name. The page can't tell who pressed it, and a curious friend could read the cards in the browser's storage.

## Deals so far

"Deals so far" is in the top bar on every screen of a game but the ledger. It opens a dialog with the ledger's table, from deal 1 to the deal that the top bar counts, and the ledger's sentence, which adds up the last three columns. It always opens in the order of the deals, and sorts by any column.

- **A deal that's still open** has a line that gives nothing away, since its worth would tell you what the other side holds. It has the rug, and how many cards each side has face down so far. Its worth is "hidden", its price is "not yet", and its gains and bonus are dashes. Those sort last either way, and add nothing to the sentence, whose two gains are always the score in the top bar.
- **Looking never changes the game,** and doesn't count as opening the ledger. "Close", Escape or a click outside puts you back where you were, with your card and your price, and the focus goes where it would after "How to play". A reload closes it too.
- **It keeps up** with the rival and with other tabs. It goes when another tab opens the ledger or gives the game up, even for a new one in the same market, and it doesn't come back by itself. A new game with the same market, players and moves so far counts as the same game.
- **On a phone** each line is a card, and the cards scroll between the title and the sentence. The button makes the top bar no taller: where room is short, the bar drops its icon and stacks the game's name.

## The rules

- **Cards.** Each is 20, 60, 100, 140 or 180, with equal chances.
- **Offers.** The seller opens. A price is a whole number from 50 to 1200, and a deal has eight offers at most. The page won't send a counter that's no better for you than the price on the table.
- **Showing a card.** You may show any card that you hold, since even a flaw helps once your silence suggests worse. The rival shows a card only when that does more for their price than silence.
- **The bonus** starts at 160, and each counteroffer takes 20 off it. Walking away makes it 0, and both sides gain nothing.
- **Gains.** Each side gets half the bonus. The seller also gains the price less the worth, and the buyer loses that. A gain can be negative.
- **Silence.** A face-down card is first guessed at 100. A fully wary listener moves that guess halfway to the card that's worst for its holder at each silence, and takes a card that's shown as a ceiling on the rest. "Your guess" is fully wary. A rival's wariness, from 3 to 10, is how many tenths of that doubt they act on. After a deal it rises by one if your face-down cards fooled them, and falls by one if their guess erred against you.
- **The rival** offers their guess at the worth plus a margin, part of which is a secret bluff. They read your cards and silences, but not your prices. Their offer may improve after a silence, as the margin shrinks with the bonus, but it's no better than it would have been without that silence.
- **The rival's remarks** never contradict the cards that you've shown in that deal. They may take a card for your best until you've shown a better one, which is higher when you sell and lower when you buy. A card that's weaker than your first gets a remark of its own.
- **What silence earned** is how far the other side's last guess at the face-down cards erred in their holder's favor, in a deal that ended in a sale. For the rival's cards that's the page's guess, since it can't know yours. A buyer who takes the first price has said least of all, so their face-down cards count in the ledger and move the rival's wariness.

## Limits

- Names that only look alike or blank are allowed, as when one has a zero-width space.
- A save that can't be read is dropped without a message.
- A typed price beyond the chart's scale is drawn at its edge until it's offered.
- Emoji that are joined count as one character, and can't be broken across lines. If they're wider than their place, the ledger cuts them off, and the haggling and the cover may scroll sideways.

## What's proved

These hold for every deal, between friends too unless they speak of the rival. They're in the rules under site/src/rules and the remarks in site/src/views/banter.stet, and one claim in site/src/app.stet covers the page's handlers. The proofs stop there. That the page gives those rules your moves and the game that your tab last knew, and draws their results, is only tested.

- **Revealed cards are true.** A card that a side shows is one that it was dealt, and it's shown only once. A rug has one card for each aspect.
- **The worth never changes during a deal.** It's the sum of the six cards, and no move changes a card.
- **The two gains add up exactly to the remaining bonus,** in each deal that's over and in the ledger's totals. The bonus and each gain are the amounts given above. At a price equal to the worth, both sides gain, and equally.
- **The rival's offers take account of your silence.** Each is priced on their guess at the worth.
  - At any point in a deal, a silence never moves that guess your way, and the counter to it is no better for you than they'd have named at that point without hearing it. It can still be better than their last offer, since their margin shrinks with the bonus.
  - While you've shown nothing, every silence moves the guess against you. Any counter to a silent first offer is worse for you than three average cards would get.
  - A card that you show counts once, at its true value. Your prices can decide whether they counter, but not with what.
  - Exactly how far later silences and shown cards move the guess at the rest, and the size of each rival's margin, are only tested.
- **The game makes the move that the rival chose,** from their own cards, the offers so far and their wariness in that deal. Between deals, that wariness changes as described above.
- **The rival can't peek.** With the same cards, wariness and bluff, they answer the same offers with the same move, whatever you're hiding.
- **The rival plays sensibly.** Their moves are legal, they never offer or accept a price that they expect to lose by, and a counter is always better for them than the price that it turns down. What they expect is what the deal would pay if their guess were right. They take any price that they expect to give them the whole bonus, and walk away only from an eighth offer that they expect to lose by. They show a card just when one would move a fully wary guess their way more than silence would.
- **The rival's remarks fit the cards that you've shown.** One that has the word "best" comes only after a card, and only if you've shown no better one in that deal. The remark for having shown nothing, a weaker card or all three comes only when that's so. While a deal is open, no remark depends on a face-down card. That each remark's words suit its occasion has only been read over.
- **Two friends keep their secrets.** A game has a cover just while friends are haggling. The cover's facts and the score are the same whatever cards are face down. A turn belongs to the friend who's to move, and the cards and offers that they know are the same whatever the other is hiding. That the page draws nothing more, and opens a turn only when its name is pressed, are only tested.
- **The deals so far give nothing away, and add up to the score.** An open deal's figures are the same whatever cards are face down, and have no worth, price, gains or bonus. A finished deal's worth, price, gains and bonus are its true ones. At any point in a game, the last three columns add up to the totals that the score and the sentence are drawn from. The counts of hidden cards, and which deal's number and rug go with each line, are only tested.
- **Friends play by one set of rules.** The first named sells in the odd deals, a move is made for the side whose turn it is, and the rival's code never moves for either. Both are listened to with full wariness, and what silence earned is measured by that. A rematch has the names in the other order, and another market.
- **A market has the same eight rugs for everyone** who starts a game in it, whoever the rival or friend is and whatever moves are made. That the link carries the market, and that the cards have equal chances, are only tested.
- **Just the moves that the rules allow are taken.** The sides take turns, accepting keeps the price that was offered, a refused move changes nothing, and there's no ninth offer or ninth deal. You sell and buy by turns against one rival or friend, and the ledger opens only after the eighth deal. One rule is only tested: that the page won't send a counter that's no better for you than the price on the table.
- **A tab that's out of date can't replace newer play.** It can't replace the game once another tab has dealt a new rug, made an offer for you, or made any move between friends. Nor can it drop an unopened ledger that it took to be open, or open another game's ledger. The proof leaves out one case: that all you've done in the other tab is to accept a rival's price or walk away from them.
- **Leaving a game whose ledger is unopened takes a yes.** On every screen and in every tab, it's replaced only after you've agreed to a question. Which question is asked, and that the page has no other way to clear the save, are only tested.
- **The rug's worth is always within the range** that's worked out for you.
- **A deal's account adds up.** The four parts of a gain add up to that gain. In a sale, what a side's silence earned is the error in the guess at its face-down cards alone, and the ledger credits it to that side. Who the ledger names as the winner, and as having profited from saying less, is only tested.

## What's checked as the page runs

A saved game is checked each time that it's loaded. The page starts afresh if it has a false card, a card shown twice, two cards for one aspect, offers out of turn, too many offers or deals, an earlier deal left open, roles that don't alternate, a change of rival, both a rival and friends or neither, a name of the wrong length, one name twice, or a ledger that's open early.

The game isn't replayed, though, since cheating at one's own game doesn't matter. Anyone can read the rival's cards in the browser's storage, or play a shared market twice. A save that's been edited by hand can hold other grades, prices or wariness than play would have given, and then its rugs needn't be its market's.

## What's only tested

- **What the page draws.** The cards, the rug, both charts, the score and the ledger are read back and compared with figures worked out by hand.
- **Keeping the rival's cards out of sight.** Pages that differ only in those cards have the same words, labels, classes and shapes.
- **The cover.** Covered pages that differ only in face-down cards are the same in that way too, and so are turns that differ only in the other friend's. Double clicks, repeated and held keys, reloads, dialogs, second tabs and tabs that have slept all stop at it.
- **Back and Forward.** In a browser that has kept the page, each way of returning to an open turn brings its cover, with no card in the page as it reappears, and leaves the game as it was.
- **The ledger's table.** In the ledger and in "Deals so far", every figure is whole and has its label or heading, and nothing scrolls sideways. That's tried against each rival and with six pairs of names, at about ten widths each from 320 to 1600. Give test/ledger_widths.py the argument 1, and a built site in SITE, to try every width.
- **High contrast.** With forced colors, dark or light, each letter of both charts and the lines for the guess and the worth have a contrast of at least 4.5 to 1, and each key has the color of its player's bars.
- **"Deals so far".** That opening, sorting and closing it change nothing, where the focus goes, and that it keeps up with the rival and other tabs, and goes with its game. Its lines have the same words and markup whatever is face down. With the longest names it needs no sideways scrolling at widths from 320 to 1600, and at 15 widths of phone the top bar is no taller with its button than without.
- **Names.** Which are refused, that the account and the ledger never say "you", and that the longest fit at widths from 320 to 1600. With those, the cover's button needs no scrolling in three sizes of phone.
- **The chart's labels.** The line of the guess or the worth breaks around them, by an estimate of their width that's been measured in Chromium.
- **The chances.** Over 40,000 rugs, the grades, pairs of grades, places in the hands and bluffs come up evenly.
- **Old links and saves.** A game that the first release saved still loads, its market still deals the same rugs, and it's saved again as the same text.
- **Keeping your game.** No one press loses a game whose ledger is unopened, and no control in a tab that's out of date changes the newer game.
- **Keeping a deal's account.** Whichever control, key, rival's move or other tab ends a deal, the heading has the focus, and Enter and the space bar change nothing. The whole account comes into view in four sizes of window.
- A whole game, a shared link, each rival's terms, bad prices, double clicks, a held Enter, reloads, two tabs, full storage, forged saves and widths from 320 to 1600.

The usual colors, faces and animations have only been looked at.

## The code

| Where | What |
|-|-|
| site/src/rules | The cards, a deal, reading silence, the rival, friends' names, a game, the cover, the ledger and what's saved. There are no vars or views here |
| site/src/session.stet | Keeping the game in the browser, asking before it's replaced, and the rival's pause before answering |
| site/src/invitation.stet | Links to a shared set of rugs |
| site/src/views | The screens and drawings, each with its styles |
| test | Scripts that drive the built site in Chromium, for what a page test can't reach: labels that a style sheet draws, a page that's kept for Back, and forced colors |

It uses Stet's look, icons, dialog and data table. It leaves out widgets/tooltips, since every hint is in plain view, where a finger can use it too, and widgets/shortcuts, since a turn has only a few controls, and Tab and Enter reach them. It leaves out avatar too, since a friend's whole name stands in place of a face, in that side's color.
