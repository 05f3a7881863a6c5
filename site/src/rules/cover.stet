// What two friends see while a deal is open: a cover that both may read, and then one turn.
import ./cards { Card, Side }
import ./deal { Deal, Offer }
import ./friends { Friends, Name }
import ./game { Game }
import ./round { Round }

// A cover holds no hand, so nothing that's drawn from it can depend on a face-down card.
pub data Cover { seller: Name, buyer: Name, turn: Side, bonus: Int, offers: List<(Side, Offer)> }

// A game has a cover just while two friends are haggling.
pub fn Cover.of(game: Game) -> Cover? {
  claim (result is none) == (game.friends is none or game.current.deal.is_over())

  // The first named sells in the odd deals.
  claim if result is some(cover) and game.friends is some(friends) {
    if game.deal_number() % 2 == 1 {
      cover.seller == friends.first and cover.buyer == friends.second
    } else {
      cover.seller == friends.second and cover.buyer == friends.first
    }
  }

  friends = try game.friends
  deal = game.current.deal
  if deal.is_over() { return none }
  Cover {
    seller: if game.current.player == :seller { friends.first } else { friends.second },
    buyer: if game.current.player == :seller { friends.second } else { friends.first },
    turn: deal.turn(),
    bonus: deal.bonus(),
    offers: deal.history(),
  }
}

pub fn Cover.name_of(self, side: Side) -> Str {
  if side == :seller { @seller } else { @buyer }
}

pub fn Cover.shown_cards(self) -> List<Card> { @offers.filter_map(((_, offer)) => offer.shown) }

// The round as the stall draws it. Under a cover, that's from the seat of whoever it names.
pub fn round_on_view(game: Game) -> Round {
  claim result.deal == game.current.deal and result.temper == game.current.temper
  claim result.player
    == if Cover.of(game) is some(cover) { cover.turn } else { game.current.player }

  // The page's moves are made for the side whose cards are on view.
  claim if not game.current.deal.is_over() { result.player == game.mover() }

  if game.current.deal.is_over() { return game.current }
  Round { ..game.current, player: game.mover() }
}
