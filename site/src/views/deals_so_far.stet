// The ledger's lines for the game up to now, in a dialog.
import widgets/dialog
import ../rules/game { Game }
import ./ledger_table { LedgerTable, Totals }
import ./words { Names }

// While the dialog is open, it knows the game as that last stood.
type Look = closed | following(Game)

// Whether the dialog can be opened, and whether it's open. `game` is none if there's none to look
// at, or if its ledger is on view.
pub helper deals_dialog(game: Game?) {
  var look = Look.closed

  pub live can_open = game is not none
  pub live is_open = @look is :following(seen) and game is some(latest) and latest.continues(seen)

  pub fn open() {
    if game is some(latest) { @look = :following(latest) }
  }

  pub fn close() { @look = :closed }

  // The dialog follows one game, and once that has gone, it stays closed.
  task follow {
    restart on game

    if @is_open { open() } else { close() }
  }
}

pub view DealsSoFar(game: Game, on.close) {
  names = Names.of(game)

  <dialog.Dialog class="deals paper light" aria-label="Deals so far" on.close={on.close()}>
    <header>
      <h2 tabindex="-1" autofocus>"Deals so far"</h2>
      <button class="primary" on.click={on.close()}>"Close"</button>
    </header>
    <LedgerTable
      label="The deals"
      market={game.market}
      rounds={game.rounds()}
      names={names}
      is_in_dialog={true}
    />
    <p class="totals named"><Totals settled={game.settled()} names={names}/></p>
  </dialog.Dialog>
}
