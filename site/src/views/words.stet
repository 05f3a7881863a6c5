// Wording that several views share.
import ../rules/cards { Side }
import ../rules/game { Game }
import ../rules/rival { Rival }
import ../rules/round { Round }

pub table name_of(rival: Rival) -> Str {
  :tobias => "Tobias"
  :soraya => "Soraya"
  :ilyas  => "Ilyas"
}

// What a screen calls the two parties. The player has no name on one that says "you" to them.
pub data Names { player: Text? = none, opponent: Text }

pub fn Names.of(game: Game) -> Names {
  if game.friends is some(friends) {
    return Names { player: friends.first, opponent: friends.second }
  }

  Names { opponent: name_of(game.rival() else panic("a game without friends has a rival")) }
}

// Whether the screen is for two friends to read together.
pub fn Names.are_shared(self) -> Bool { @player is not none }

// The player, as a sentence's subject, as its object, and as an owner at its start.
pub fn Names.subject(self) -> Text { @player else "You" }
pub fn Names.object(self) -> Text { @player else "you" }

pub fn Names.owner(self) -> Text {
  if @player is some(name) { "{name}'s" } else { "Your" }
}

pub fn Names.at(self, round: Round, side: Side) -> Text {
  if side == round.player { @subject() } else { @opponent }
}

// Gains are written with their sign, and with a true minus.
pub fn signed(amount: Int) -> Text {
  if amount > 0 { "+{amount}" } else if amount < 0 { "−{-amount}" } else { "0" }
}
