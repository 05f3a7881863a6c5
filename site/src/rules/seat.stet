// A deal as one side sees it. A seat doesn't hold the other side's face-down cards, so nothing
// that's worked out from it can depend on them.
import ./cards { Card, Side, average_value, spread, value_of }
import ./deal { Deal, Offer, Price, Trader, bonus_after, gain_at }
import ./reading { Reading, Wariness, worth_supposing }

pub data Seat { side: Side, own: Trader, heard: List<Offer> }

pub fn Seat.at(deal: Deal, side: Side) -> Seat {
  Seat { side, own: deal.trader(side), heard: deal.trader(side.other()).offers }
}

pub fn Seat.offer_count(self) -> Int { @own.offers.size + @heard.size }

pub fn Seat.price_heard(self) -> Price? { @heard.last()?.price }

pub fn Seat.their_hand(self) -> Reading { Reading.of(@side.other(), @heard) }

// This side's hand, as it looks from across the table.
pub fn Seat.own_hand(self) -> Reading { Reading.of(@side, @own.offers) }

// How this side's hand would look after one more offer, which shows this card or none.
pub fn Seat.own_hand_after(self, shown: Card?) -> Reading { @own_hand().after(shown) }

pub fn Seat.guess_worth(self, wariness: Wariness) -> Int {
  value_of(@own.hand) + @their_hand().hand_guess(wariness)
}

// The least and the most that the rug could be worth, given the cards that this side has seen.
pub fn Seat.possible_worth(self) -> (Int, Int) {
  theirs = @their_hand()
  middle = value_of(@own.hand) + theirs.shown_value + theirs.face_down * average_value
  (middle - theirs.face_down * spread, middle + theirs.face_down * spread)
}

pub proof fn the_worth_is_within_the_range(deal: Deal, side: Side) {
  spec theirs = deal.trader(side.other())
  spec range = Seat.at(deal, side).possible_worth()
  claim range.0 <= deal.worth() <= range.1

  // Its ends are what the rug is worth if every face-down card is a 20, or every one a 180.
  claim range.0 == value_of(deal.trader(side).hand) + worth_supposing(theirs, 20)
  claim range.1 == value_of(deal.trader(side).hand) + worth_supposing(theirs, 180)

  reading.only_hidden_cards_are_guessed(side.other(), theirs, 20)
  reading.only_hidden_cards_are_guessed(side.other(), theirs, 180)
  prove deal.worth() == value_of(deal.trader(side).hand) + value_of(theirs.hand) by { cases side }
}

pub fn Seat.known_cards(self) -> List<Card> {
  @own.hand[..] + @heard.filter_map(offer => offer.shown)
}

// What this side expects to gain by accepting a price now.
pub fn Seat.gain_by_accepting(self, price: Price, wariness: Wariness) -> Int {
  gain_at(@side, price, @guess_worth(wariness), bonus_after(@offer_count()))
}

// What this side expects to gain if it offers a price, and that's accepted.
pub fn Seat.gain_by_offering(self, price: Price, wariness: Wariness) -> Int {
  gain_at(@side, price, @guess_worth(wariness), bonus_after(@offer_count() + 1))
}

// The rival's claims speak of what they expect, so the three lemmas below tie that to the deal.
pub proof fn a_guess_is_the_cards_seen_and_a_reading_of_the_rest(
  deal: Deal,
  side: Side,
  wariness: Wariness,
) {
  spec theirs = deal.trader(side.other())
  spec card_guess = Reading.of(side.other(), theirs.offers).card_guess(wariness)
  claim Seat.at(deal, side).guess_worth(wariness)
    == value_of(deal.trader(side).hand) + worth_supposing(theirs, card_guess)

  reading.only_hidden_cards_are_guessed(side.other(), theirs, card_guess)
}

pub proof fn accepting_pays_as_expected_but_for_the_guess(
  deal: Deal,
  sold: Deal,
  wariness: Wariness,
) {
  require sold.follows(deal, deal.turn(), :accept)

  spec seat = Seat.at(deal, deal.turn())
  spec luck = seat.side.benefit(seat.guess_worth(wariness) - deal.worth())
  claim seat.price_heard() is some(price)
    and sold.price() == price
    and sold.gain(seat.side) == seat.gain_by_accepting(price, wariness) + luck
}

pub proof fn an_offer_pays_as_expected_but_for_the_guess(
  deal: Deal,
  offer: Offer,
  offered: Deal,
  sold: Deal,
  wariness: Wariness,
) {
  require offered.follows(deal, deal.turn(), :offer(offer))
  require sold.follows(offered, offered.turn(), :accept)

  spec seat = Seat.at(deal, deal.turn())
  spec luck = seat.side.benefit(seat.guess_worth(wariness) - deal.worth())
  claim sold.gain(seat.side) == seat.gain_by_offering(offer.price, wariness) + luck
}
