// What the screens of a deal have in common.
import ../rules/cards { Card }
import ../rules/game { Game }
import ../rules/round { Round }
import ../session
import ./bonus { Bonus }
import ./haggle { Haggle, as_price, starting_price }
import ./hands { Impression, LaidHand, OwnHand }
import ./ladder { OwnLadder }
import ./rug { Rug }
import ./weave { Design }
import ./words { Names }

// The rug, with the opponent's place across it, the player's in front, and a sheet beside them.
pub view Stall(
  round: Round,
  design: Design,
  across: view(),
  near: view(),
  title: view(),
  sheet: view(),
  ...main,
) {
  <main class="stall" tabindex="-1" autofocus ...>
    <section class="across">across()</section>
    <section class="floor">
      <Rug design={design} known={round.known_cards()}/>
      <Bonus amount={round.deal.bonus()}/>
    </section>
    <section class="near">near()</section>
    <section class="sheet paper light">
      <header><h2>title()</h2></header>
      sheet()
    </section>
  </main>
}

// The stall from the player's own seat, where it says "you" and takes their moves. Once the deal is
// over, `settlement` takes the place of the controls.
pub view OwnStall(
  game: Game,
  round: Round,
  names: Names,
  opponent: view(),
  settlement: view() = view() {},
  ...main,
) {
  var choice: Card? = none
  var typed_price: Text? = none

  live design = Design.of(game.market, game.deal_number())

  // A choice lapses once that card has been shown, or there's no offer left to show it with.
  live picked = if @choice is some(card) and round.can_show(card) { @choice } else { none }
  live price: Text = @typed_price else "{starting_price(round)}"

  <Stall round={round} design={@design} ...>
    view across() {
      opponent()
      <LaidHand round={round} holder={round.opponent()} names={names} label="Your guess"/>
    }
    view near() {
      <Impression round={round} name={names.opponent()} picked={@picked}/>
      <OwnHand round={round} picked={@picked} on.pick={@choice = value}/>
    }
    view title() {
      if round.player == :seller { "You're selling" } else { "You're buying" }
      " the {@design.title()}"
    }
    view sheet() {
      <OwnLadder round={round} names={names} draft={as_price(@price)}/>
      if round.deal.is_over() {
        settlement()
      } else {
        <Haggle
          round={round}
          name={names.opponent()}
          picked={@picked}
          price={@price}
          on.price={@typed_price = value}
          on.move={session.play(game, value)}
        />
      }
    }
  </Stall>
}
