// Wording that several views share.
import ../rules/cards { Side }
import ../rules/friends { Friends }
import ../rules/game { Game }
import ../rules/rival { Rival }
import ../rules/round { Round }

pub table name_of(rival: Rival) -> Str {
  :tobias => "Tobias"
  :soraya => "Soraya"
  :ilyas  => "Ilyas"
}

// What a screen calls the two parties. One that speaks to the player says "you" and names only the
// opponent, who's a rival or, in a friend's turn, the other friend. One that two friends read
// together names them both.
pub type Names = you_and(Text) | named(Friends)

// The names for all that's said of a game, outside a friend's turn.
pub fn Names.of(game: Game) -> Names {
  if game.friends is some(friends) { return :named(friends) }
  :you_and(name_of(game.rival() else panic("a game without friends has a rival")))
}

pub table Names.opponent(self) -> Text {
  :you_and(name)  => name
  :named(friends) => friends.second
}

// The player, as a sentence's subject, as its object, and as an owner at its start.
pub table Names.subject(self) -> Text {
  :you_and(_)     => "You"
  :named(friends) => friends.first
}

pub table Names.object(self) -> Text {
  :you_and(_)     => "you"
  :named(friends) => friends.first
}

pub table Names.owner(self) -> Text {
  :you_and(_)     => "Your"
  :named(friends) => "{friends.first}'s"
}

pub fn Names.at(self, round: Round, side: Side) -> Text {
  if side == round.player { @subject() } else { @opponent() }
}

// Says who had which side, before the name of the rug.
pub fn Names.role_in(self, round: Round) -> Text {
  match self {
    :you_and(_) => if round.player == :seller { "Selling" } else { "Buying" }
    :named(_) => "{@at(round, :seller)} selling"
  }
}

// The ways to speak of the two parties at once. Only `each` starts a sentence.
pub data Pair { each: Text, both: Text, neither: Text, pronoun: Text }

pub fn Names.pair(self) -> Pair {
  match self {
    :you_and(_) => Pair {
      each: "You each",
      both: "you both",
      neither: "neither of you",
      pronoun: "you",
    }
    :named(Friends { first, second }) => Pair {
      each: "{first} and {second}",
      both: "{first} and {second}",
      neither: "neither {first} nor {second}",
      pronoun: "they",
    }
  }
}

// Gains are written with their sign, and with a true minus.
pub fn signed(amount: Int) -> Text {
  if amount > 0 { "+{amount}" } else if amount < 0 { "−{-amount}" } else { "0" }
}
