// The game in progress, which is kept in the browser so that a reload loses nothing.
import json { Json }
import storage
import ./rules/deal { Move }
import ./rules/game { Game, market_count }
import ./rules/rival { Rival }

data Saved is Json { game: Game? = none }

live saved = storage.slot("show-me-the-flaw", Saved {})

pub live current: Game? = @saved.value.game

pub fn start(rival: Rival) {
  @saved.set(Saved { game: Game(Random.below(market_count), rival) })
}

// Changes the game, unless another tab has just moved it on from what this one shows.
fn advance(step: pure fn(edit Game)) {
  seen = copy @current
  @saved.change(it => if it.game == seen and edit it.game is some(game) { step(edit game) })
}

pub fn play(move: Move) { advance(game => game.play(move)) }

pub fn next_deal() { advance(game => game.next_deal()) }

pub const thinking_time = 1100ms

live is_rivals_turn = @current is some(game) and game.current.is_turn_of(game.current.rival())

task answer {
  run while @is_rivals_turn
  restart on @current

  await sleep(thinking_time)
  advance(game => game.let_rival_move())
}
