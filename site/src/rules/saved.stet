// What's kept between visits: the game in progress, and whether its ledger has been opened.
import json { Json }
import ./game { Game }

pub type Saved { pub readonly game: Game? = none, pub readonly is_ledger_open: Bool = false }
  // The ledger comes after all eight deals.
  claim if @is_ledger_open { @game is some(game) and game.is_over() }

pub Saved is Json

pub fn Saved.new(take game: Game?) -> Saved { Saved { game } }

// Changes the game, unless another tab has moved it on from the one that was seen.
pub fn Saved.advance(edit self, seen: Game?, step: pure fn(edit Game)) {
  claim if old @game != seen { identical(self, old self) }

  if @game == seen and not @is_ledger_open and edit @game is some(game) { step(edit game) }
}

// Puts another game, or none, in place of the one that was seen. Returns false, and changes
// nothing, if another tab has started a game or played on since.
pub fn Saved.replace(edit self, seen: Game?, take next: Game?) -> Bool {
  claim if result { @game == old next and not @is_ledger_open } else { identical(self, old self) }
  claim if old @game is none or old @game == seen { result }

  // No deal or offer of the player's is lost unless it was on view.
  claim if result and old @game is some(lost) {
    seen is some(known)
      and lost.market == known.market
      and lost.earlier == known.earlier
      and lost.current.seat().own == known.current.seat().own
  }

  // The rival may have answered while the player was being asked about giving up.
  var answered = copy seen
  if edit answered is some(game) { game.let_rival_move() }
  if @game is not none and @game != seen and @game != answered { return false }

  self = Saved(next)
  true
}

pub fn Saved.open_ledger(edit self) {
  claim identical(@game, old @game)
  claim @is_ledger_open == (@game is some(game) and game.is_over())

  @is_ledger_open = @game?.is_over() else false
}
