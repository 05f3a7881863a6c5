import widgets/dialog
import ./session
import ./views/ledger_screen { LedgerScreen }
import ./views/stall { Stall }
import ./views/top_bar { TopBar }
import ./views/welcome { Welcome }

view Page() {
  <TopBar game={session.current} on.leave={session.leave()}/>
  match session.current {
    none => <Welcome on.choose={session.start(value)}/>
    some(game) if session.is_ledger_open => <LedgerScreen game={game} on.again={session.leave()}/>
    some(game) => <Stall game={game} key="{game.market} {game.deal_number()}"/>
  }
  <dialog.ConfirmDialog/>
}
