// The screen for one turn between friends, which stays covered until its player presses their name.
import ../rules/cards { Side }
import ../rules/cover { Cover, round_on_view }
import ../rules/deal { Offer }
import ../rules/game { Game }
import ../session
import ./bonus { Bonus }
import ./focus { focus_after_dialogs }
import ./rug { Rug }
import ./speaker { Nameplate }
import ./stall { OwnStall }
import ./weave { Design }

// Draw this with the game as its key, so that any change to the game covers it again. Whether it's
// open isn't saved, so no other tab or reload finds it open.
pub view FriendsTurn(game: Game, cover: Cover) {
  var is_open = false

  // The browser may keep a page that's left, and show it just as it was on Back or Forward.
  task cover_on_leaving {
    run while @is_open

    await Window.wait_for(["pagehide", "popstate"])
    @is_open = false
  }

  fn uncover() {
    session.catch_up()
    @is_open = true
    Window.scroll("html", 0, 0)
  }

  if @is_open {
    <OpenTurn game={game} cover={cover}/>
  } else {
    <CoverScreen
      cover={cover}
      design={Design.of(game.market, game.deal_number())}
      first_named={game.current.player}
      on.open={uncover()}
    />
  }
}

// The friend whose turn it is takes the player's seat, and is "you" until they've moved.
view OpenTurn(game: Game, cover: Cover) {
  round = round_on_view(game)
  other = cover.name_of(round.opponent())

  <OwnStall
    class="named"
    class.turned={round.player != game.current.player}
    game={game}
    round={round}
    names={:you_and(other)}
  >
    view opponent() { <Nameplate name={other} side={round.opponent()}/> }
  </OwnStall>
}

view CoverScreen(cover: Cover, design: Design, first_named: Side, on.open) {
  name = cover.name_of(cover.turn)

  task bring_into_view {
    await focus_after_dialogs("pass")
    Window.scroll("html", 0, 0)
  }

  // The rest of a double click that brought the cover lands here, and mustn't press or focus
  // anything.
  <main class="cover named" on.mousedown={if event.click_count > 1 { event.prevent_default() }}>
    <section class="sheet paper light">
      <header class.first={cover.turn == first_named}>
        <h1 id="pass" tabindex="-1" autofocus>"Pass to {name}"</h1>
        <button id="uncover" class="primary" on.click={if event.click_count <= 1 { on.open() }}>
          "I'm {name}"
        </button>
      </header>
      <h2>"{cover.seller} is selling the {design.title()} to {cover.buyer}"</h2>
      if cover.offers.is_empty() {
        <p>"No offers yet."</p>
      } else {
        <ol aria-label="Offers so far">
          for i, (side, offer) in cover.offers key i {
            <li class.first={side == first_named}>
              <OfferLine name={cover.name_of(side)} side={side} offer={offer}/>
            </li>
          }
        </ol>
      }
    </section>
    <section class="floor">
      <Rug design={design} known={cover.shown_cards()}/>
      <Bonus amount={cover.bonus}/>
    </section>
  </main>
}

view OfferLine(name: Str, side: Side, offer: Offer) {
  <bdi>{name}</bdi>
  if side == :seller { " asked " } else { " bid " }
  <b>"{offer.price}"</b>
  " "
  <em>
    if offer.shown is some(card) {
      "and showed {card.title()} ({card.value()})"
    } else {
      "in silence"
    }
  </em>
}
