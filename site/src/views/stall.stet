// The screen for one deal: the rival across the rug, and the player's cards in front of it.
import ../rules/cards { Card }
import ../rules/game { Game }
import ./hands { Impression, OwnHand, RivalHand }
import ./rug { Rug }
import ./weave { Design }

pub view Stall(game: Game) {
  var choice: Card? = none

  live round = game.current
  live design = Design.of(game.market, game.deal_number())

  // A choice lapses once that card has been shown, or there's no offer left to show it with.
  live picked = if @choice is some(card) and @round.can_show(card) { @choice } else { none }

  <main class="stall">
    <section class="across"><RivalHand round={@round}/></section>
    <section class="floor"><Rug design={@design} known={@round.known_cards()}/></section>
    <section class="near">
      <Impression round={@round} picked={@picked}/>
      <OwnHand round={@round} picked={@picked} on.pick={@choice = value}/>
    </section>
  </main>
}
