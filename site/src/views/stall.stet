// The screen for one deal: the rival or a friend across the rug, and the player's cards in front of
// it.
import ../rules/cards { Card }
import ../rules/cover { round_on_view }
import ../rules/game { Game }
import ../session
import ./bonus { Bonus }
import ./haggle { Haggle, as_price, starting_price }
import ./hands { Impression, LaidHand, OwnHand, Reckoning }
import ./ladder { Ladder }
import ./rug { Rug }
import ./settlement { Settlement }
import ./speaker { Nameplate, Speaker }
import ./weave { Design }
import ./words { Names }

pub view Stall(game: Game) {
  var choice: Card? = none
  var typed_price: Text? = none

  live round = round_on_view(game)
  live names = Names.in_stall(game)
  live design = Design.of(game.market, game.deal_number())

  // A choice lapses once that card has been shown, or there's no offer left to show it with.
  live picked = if @choice is some(card) and @round.can_show(card) { @choice } else { none }
  live price: Text = @typed_price else "{starting_price(@round)}"

  <main
    class="stall"
    class.named={game.friends is not none}
    class.turned={@round.player != game.current.player}
    tabindex="-1"
    autofocus
  >
    <section class="across">
      if @round.temper is some(temper) {
        <Speaker round={@round} temper={temper}/>
      } else if @names.are_shared() {
        <Reckoning round={@round} holder={@round.opponent()} names={@names}/>
      } else {
        <Nameplate name={@names.opponent} side={@round.opponent()}/>
      }
      <LaidHand round={@round} holder={@round.opponent()} names={@names}/>
    </section>
    <section class="floor">
      <Rug design={@design} known={@round.known_cards()}/>
      <Bonus amount={@round.deal.bonus()}/>
    </section>
    <section class="near">
      if @names.are_shared() {
        <Reckoning round={@round} holder={@round.player} names={@names}/>
        <LaidHand round={@round} holder={@round.player} names={@names}/>
      } else {
        <Impression round={@round} name={@names.opponent} picked={@picked}/>
        <OwnHand round={@round} picked={@picked} on.pick={@choice = value}/>
      }
    </section>
    <section class="sheet paper light">
      <header>
        <h2>
          if @names.are_shared() {
            "{@names.at(@round, :seller)}'s {@design.title()}"
          } else {
            if @round.player == :seller { "You're selling" } else { "You're buying" }
            " the {@design.title()}"
          }
        </h2>
      </header>
      <Ladder round={@round} names={@names} draft={as_price(@price)}/>
      if @round.deal.is_over() {
        <Settlement
          round={@round}
          names={@names}
          is_last={game.is_over()}
          on.next={session.go_on()}
        />
      } else {
        <Haggle
          round={@round}
          name={@names.opponent}
          picked={@picked}
          price={@price}
          on.price={@typed_price = value}
          on.move={session.play(game, value)}
        />
      }
    </section>
  </main>
}
