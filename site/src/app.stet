import ./session
import ./views/stall { Stall }

view Page() {
  if session.current is some(game) {
    <Stall game={game} key="{game.market} {game.deal_number()}"/>
  } else {
    <main><button on.click={session.start(:soraya)}>"Play"</button></main>
  }
}
