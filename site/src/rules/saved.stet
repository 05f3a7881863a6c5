// What's kept between visits: the game in progress, and whether its ledger has been opened.
import json { Json }
import ./game { Game }

pub type Saved { pub readonly game: Game? = none, pub readonly is_ledger_open: Bool = false }
  // The ledger comes after all eight deals.
  claim if @is_ledger_open { @game is some(game) and game.is_over() }

pub Saved is Json

pub fn Saved.new(take game: Game?) -> Saved { Saved { game } }

// Changes the game, unless another tab has moved it on from the one that was seen.
pub fn Saved.advance(edit self, seen: Game?, step: pure fn(edit Game)) {
  claim if old @game != seen { identical(self, old self) }

  if @game == seen and not @is_ledger_open and edit @game is some(game) { step(edit game) }
}

// Whether replacing this would lose a game whose ledger hasn't been opened.
pub fn Saved.is_protected(self) -> Bool { @game is not none and not @is_ledger_open }

// Puts another game, or none, in place of the one that was seen. Returns false, and changes
// nothing, if another tab has started a game or played on since.
pub fn Saved.replace(edit self, seen: Saved, take next: Game?) -> Bool {
  claim if result { @game == old next and not @is_ledger_open } else { identical(self, old self) }
  claim if old @game is none or (old @game == seen.game and not seen.is_ledger_open) { result }
  claim if old self == seen { result }

  // No deal or offer of the player's is lost unless it was on view.
  claim if result and old @game is some(lost) {
    seen.game is some(known)
      and lost.market == known.market
      and lost.earlier == known.earlier
      and lost.current.seat().own == known.current.seat().own
  }

  // Between friends, that goes for both of them.
  claim if result and old @game is some(lost) and lost.friends is not none { seen.game == lost }

  // An unopened ledger isn't lost by a player who thought that they had read it.
  claim if result and old @game is not none and seen.is_ledger_open { old @is_ledger_open }

  // The rival may have answered while the player was being asked about giving up.
  var answered = copy seen.game
  if edit answered is some(game) { game.let_rival_move() }
  if @game is not none and @game != seen.game and @game != answered { return false }

  // A market that's played again can come out just the same.
  if @is_protected() and not seen.is_protected() { return false }

  self = Saved(next)
  true
}

// Opens the ledger of the game that was seen, unless another tab has replaced that game.
pub fn Saved.open_ledger(edit self, seen: Game?) {
  claim identical(@game, old @game)
  claim if @game == seen {
    @is_ledger_open == (@game is some(game) and game.is_over())
  } else {
    identical(self, old self)
  }

  if @game == seen { @is_ledger_open = @game?.is_over() else false }
}
