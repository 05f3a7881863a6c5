// The game in progress, which is kept in the browser so that a reload loses nothing.
import json { Json }
import storage
import ./rules/game { Game, market_count }
import ./rules/rival { Rival }

data Saved is Json { game: Game? = none }

live saved = storage.slot("show-me-the-flaw", Saved {})

pub live current: Game? = @saved.value.game

pub fn start(rival: Rival) {
  @saved.set(Saved { game: Game(Random.below(market_count), rival) })
}
