// The ledger's lines for the game up to now, in a dialog.
import widgets/dialog
import ../rules/game { Game }
import ../session
import ./ledger_table { LedgerTable, Totals }
import ./words { Names }

pub view DealsSoFar(game: Game, on.close) {
  names = Names.of(game)

  task keep_up { await session.catch_up_on_waking() }

  <dialog.Dialog class="deals paper light" aria-label="Deals so far" on.close={on.close()}>
    <header>
      <h2 tabindex="-1" autofocus>"Deals so far"</h2>
      <button class="primary" on.click={on.close()}>"Close"</button>
    </header>
    <LedgerTable
      label="The deals"
      market={game.market}
      rounds={game.rounds()}
      names={names}
      is_in_dialog={true}
    />
    <p class="totals named"><Totals settled={game.settled()} names={names}/></p>
  </dialog.Dialog>
}
