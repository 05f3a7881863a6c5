// What two friends see while a deal is open: a cover that both may read, and then one turn.
import ./cards { Card, Side }
import ./deal { Offer }
import ./friends { Name }
import ./game { Game }
import ./ledger { Party, total_gain }
import ./round { Round }

// A cover holds no hand, so nothing that's drawn from it can depend on a face-down card.
pub data Cover { seller: Name, buyer: Name, turn: Side, bonus: Int, offers: List<(Side, Offer)> }

// A game has a cover just while two friends are haggling.
pub fn Cover.of(game: Game) -> Cover? {
  claim (result is none) == (game.friends is none or game.current.deal.is_over())

  // The first named sells in the odd deals.
  claim if result is some(cover) and game.friends is some(friends) {
    if game.deal_number() % 2 == 1 {
      cover.seller == friends.first and cover.buyer == friends.second
    } else {
      cover.seller == friends.second and cover.buyer == friends.first
    }
  }

  claim if result is some(cover) {
    cover.turn == game.current.deal.turn() and cover.bonus == game.current.deal.bonus()
  }

  friends = try game.friends
  deal = game.current.deal
  if deal.is_over() { return none }
  Cover {
    seller: if game.current.player == :seller { friends.first } else { friends.second },
    buyer: if game.current.player == :seller { friends.second } else { friends.first },
    turn: deal.turn(),
    bonus: deal.bonus(),
    offers: deal.history(),
  }
}

pub fn Cover.name_of(self, side: Side) -> Str {
  if side == :seller { @seller } else { @buyer }
}

pub fn Cover.shown_cards(self) -> List<Card> { @offers.filter_map(((_, offer)) => offer.shown) }

// The round from the seat that's on view. Under a cover, its player is whoever the cover names.
pub fn round_on_view(game: Game) -> Round {
  claim result.deal == game.current.deal and result.temper == game.current.temper
  claim result.player
    == if Cover.of(game) is some(cover) { cover.turn } else { game.current.player }

  // The page's moves are made for the side whose cards are on view.
  claim if not game.current.deal.is_over() { result.player == game.mover() }

  if game.current.deal.is_over() { return game.current }
  Round { ..game.current, player: game.mover() }
}

// Whether two games are in an open deal, and the same but for the cards that are face down in it.
spec fn differ_only_in_secrets(one: Game, another: Game) -> Bool {
  (deal, other) = (one.current.deal, another.current.deal)
  one.friends == another.friends
    and identical(one.earlier, another.earlier)
    and deal.stage == :haggling
    and other.stage == :haggling
    and identical(deal.seller.offers, other.seller.offers)
    and identical(deal.buyer.offers, other.buyer.offers)
}

pub proof fn a_cover_gives_nothing_away(one: Game, another: Game, party: Party) {
  require differ_only_in_secrets(one, another)
  claim Cover.of(one) == Cover.of(another)
  claim total_gain(one.settled(), party) == total_gain(another.settled(), party)
}

// The seat that a turn opens is the same whatever the other friend is hiding.
pub proof fn a_turn_keeps_the_others_secrets(one: Game, another: Game, cover: Cover) {
  require differ_only_in_secrets(one, another) and Cover.of(one) == cover
  require one.current.deal.trader(cover.turn).hand == another.current.deal.trader(cover.turn).hand
  claim round_on_view(one).seat() == round_on_view(another).seat()
  claim round_on_view(one).known_cards() == round_on_view(another).known_cards()
}
