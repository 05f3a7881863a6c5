import ./rules/game { Game, market_count }
import ./views/rug { Rug }
import ./views/weave { Design }

var game = Game(Random.below(market_count), :soraya)

view Page() {
  <main>
    <Rug design={Design.of(@game.market, 1)} known={@game.current.seat().known_cards()}/>
  </main>
}
