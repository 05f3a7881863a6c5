// What's kept between visits: the game in progress, and whether its ledger has been opened.
import json { Json }
import ./game { Game }

pub type Saved { pub readonly game: Game? = none, pub readonly is_ledger_open: Bool = false }
  // The ledger comes after all eight deals.
  claim if @is_ledger_open { @game is some(game) and game.is_over() }

pub Saved is Json

pub fn Saved.new(take game: Game?) -> Saved { Saved { game } }

// Changes the game, unless another tab has moved it on from the one that was seen.
pub fn Saved.advance(edit self, seen: Game?, step: pure fn(edit Game)) {
  claim if old @game != seen { identical(self, old self) }

  if @game == seen and not @is_ledger_open and edit @game is some(game) { step(edit game) }
}

pub fn Saved.open_ledger(edit self) {
  claim identical(@game, old @game)
  claim @is_ledger_open == (@game is some(game) and game.is_over())

  @is_ledger_open = @game?.is_over() else false
}
