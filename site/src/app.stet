import ./session
import ./views/ledger_screen { LedgerScreen }
import ./views/stall { Stall }

view Page() {
  if session.current is some(game) and session.is_ledger_open {
    <LedgerScreen game={game} on.again={session.leave()}/>
  } else if session.current is some(game) {
    <Stall game={game} key="{game.market} {game.deal_number()}"/>
  } else {
    <main><button on.click={session.start(:soraya)}>"Play"</button></main>
  }
}
