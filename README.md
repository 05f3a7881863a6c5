# Show Me the Flaw

A haggling card game about a rug, its secrets, and what silence gives away. It's a web page of HTML and SVG, written in Stet. Stet's pages are experimental, and this one has been tried only in Chromium.

    stet run --watch    # serves it at http://127.0.0.1:8080, and needs Node 22.15 or later
    stet prove          # proves the claims
    stet test           # runs the tests, a few of them in Chromium
    stet release        # writes the site to site/dist, to be served at the top of a site

## How to play

Choose one of three rivals, and play eight deals, selling and buying by turns. A rug's worth is the sum of six cards, and you see three. On your turn, pick a card to show or keep quiet, and name a price. Or accept the rival's price, or walk away. The rug's picture changes as you learn about it. At the end, a ledger shows who won and what each side's silence earned.

The game is saved in your browser. "Share these rugs" copies a link that deals a friend the same eight.

## The rules

- **Cards.** Each is 20, 60, 100, 140 or 180, with equal chances.
- **Offers.** The seller opens. A price is a whole number from 50 to 1200, and a deal has eight offers at most.
- **The bonus** starts at 160, and each counteroffer takes 20 off it. Walking away forfeits it, and both sides gain nothing.
- **Gains.** Each side gets half the bonus. The seller also gains the price less the worth, and the buyer loses that. A gain can be negative.
- **Silence.** A face-down card is first guessed at 100. A fully wary listener moves that guess halfway to the card that's worst for its holder at each silence, and takes a card that's shown as a ceiling on the rest. "Your guess" is fully wary. A rival's wariness, from 3 to 10, is how many tenths of that doubt they act on. After a deal it rises by one if your face-down cards fooled them, and falls by one if they doubted too much.
- **The rival** offers their guess at the worth plus a margin, part of which is a secret bluff. They read your cards and silences, but not your prices.
- **What silence earned** is how far the other side's last guess at the face-down cards erred in their holder's favor, in a deal that ended in a sale. For the rival's cards that's the page's guess, since it can't know yours.

The brief says that each side "may reveal only the ones that help their price". That's taken as a freedom and not as a ban: you may show any card that you hold, since even a flaw helps once your silence suggests worse. The rival shows a card only when that does more for their price than silence.

## What's proved

These hold for every deal, in the rules under site/src/rules.

- **Revealed cards are true.** A card that a side shows is one that it was dealt.
- **The worth never changes during a deal.** It's the sum of the six cards, and no move changes a card.
- **The two gains add up exactly to the remaining bonus,** in each deal that's over and in the ledger's totals. At a price equal to the worth, both sides gain, and equally.
- **The rival's offers take account of your silence.** Each is priced on their guess at the worth. Other things being equal, one more silence never moves that guess or that price your way, and any counter to a silent first offer is worse for you than three average cards would get. How much later silences and shown cards move the guess is only tested.
- **The rival can't peek.** In the same frame of mind, they choose the same move whatever cards you're hiding. That the game asks them from their own seat is only tested.
- **The rival plays sensibly.** Their moves are legal, they never offer or accept a price that they expect to lose by, and they never turn down a price only to offer a worse one for themselves.
- The sides take turns, accepting keeps the price that was offered, a refused move changes nothing, and there's no ninth offer or ninth deal.
- The four parts into which a gain is split add up to that gain. The size of each part is only tested.

## What's only tested

Everything that the page draws: the cards, the rug, both charts, the score and the ledger are read back and compared with figures worked out by hand. So is keeping the rival's cards out of sight, though anyone who opens the browser's storage can read them. Tests also cover dealing, the rival's memory, the range of possible worth, a whole game, bad prices, double clicks, reloads, two tabs, full storage, a forged save, invitations and a phone's width. Colors, faces and animations have only been looked at.

## The code

| Where | What |
|-|-|
| site/src/rules | The cards, a deal, reading silence, the rival, a game and the ledger. There are no vars or views here |
| site/src/session.stet | The saved game, and the rival's pause before answering |
| site/src/invitation.stet | Links to a shared set of rugs |
| site/src/views | The screens and drawings, each with its styles |

It uses Stet's look, icons, dialog and data table. It leaves out widgets/tooltips, since every hint is in plain view, where a finger can use it too, and widgets/shortcuts, since a turn has only a few controls, and Tab and Enter reach them.
