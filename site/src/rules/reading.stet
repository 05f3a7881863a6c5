// What one side can make of the other's hand, from what was shown and what was held back.
//
// The listener supposes that anyone leads with their best card. So a card that's shown is a
// ceiling on the rest, and a silence means that nothing left is worth showing.
import ./cards { Card, Hand, Side, average_value, hand_size, spread }
import ./deal { Offer, Trader, max_offers }

pub const most_wary = 10

// How much of that reasoning a listener acts on, in tenths.
pub type Wariness = Int where 3 <= it <= most_wary

pub type Reading {
  // This is the side whose hand is being read.
  pub readonly side: Side,
  pub readonly shown_value: Int = 0,
  pub readonly face_down: Int = hand_size,
  // How much better for its holder a face-down card is thought to be than the worst card.
  hope: Int = spread,
}
  claim 0 <= @hope <= spread and 0 <= @face_down <= hand_size
  claim @shown_value >= (hand_size - @face_down) * (average_value - spread)
  claim @shown_value <= (hand_size - @face_down) * (average_value + spread)

pub fn Reading.of(side: Side, offers: [Offer]) -> Reading {
  claim result.side == side
  claim result == read_in_order(side, offers)

  var reading = Reading { side }
  for offer in offers { reading = reading.after(offer.shown) }

  reading
}

// Every offer is read, once and in order, and its price is never looked at.
spec fn read_in_order(side: Side, offers: [Offer]) -> Reading {
  claim result.side == side

  latest = offers.last() else return Reading { side }
  read_in_order(side, offers[..offers.size - 1]).after(latest.shown)
}

pub proof fn one_more_offer_is_read(side: Side, earlier: [Offer], latest: Offer, offers: [Offer]) {
  require offers == earlier + [latest]
  claim Reading.of(side, offers) == Reading.of(side, earlier).after(latest.shown)
}

pub proof fn prices_are_not_read(side: Side, one: [Offer], another: [Offer]) {
  require one.size == another.size and every i in 0..one.size { one[i].shown == another[i].shown }
  claim Reading.of(side, one) == Reading.of(side, another)

  if one.size > 0 {
    prices_are_not_read(side, one[..one.size - 1], another[..one.size - 1])
  }
}

// The reading after one more offer, which shows this card or is silent.
pub fn Reading.after(self, shown: Card?) -> Reading {
  claim result.side == @side

  // A silence halves the hope, and a card that's shown counts at its true value.
  claim if @face_down > 0 and shown is none { result == Reading { ..self, hope: @hope / 2 } }
  claim if @face_down > 0 and shown is some(card) {
    result.shown_value == @shown_value + card.value() and result.face_down == @face_down - 1
  }

  // No offer wins back hope, and the rest are never guessed to be better than a card that's shown.
  claim result.hope <= @hope
  claim if result.face_down > 0 and shown is some(card) {
    @side.benefit(result.card_guess(most_wary) - card.value()) <= 0
  }

  if @face_down == 0 { return self }
  card = shown else return Reading { ..self, hope: @hope / 2 }

  // The rest lie between the worst card and this one, so on average they're halfway.
  halfway = (card.help_to(@side) + spread) / 2
  Reading {
    side: @side,
    shown_value: @shown_value + card.value(),
    face_down: @face_down - 1,
    hope: min(@hope, halfway),
  }
}

// The value that a listener puts on each card that's still face down.
pub fn Reading.card_guess(self, wariness: Wariness) -> Int {
  // However wary the listener is, the guess is a value that a card could have.
  claim (result - average_value).abs() <= spread

  doubt = (spread - @hope) * wariness / most_wary
  average_value - @side.benefit(doubt)
}

pub fn Reading.hand_guess(self, wariness: Wariness) -> Int {
  // A hand that's all face up is taken at its true value.
  claim if @face_down == 0 { result == @shown_value }

  @shown_value + @face_down * @card_guess(wariness)
}

spec fn turned(offers: [Offer], card: Card) -> Int { offers.count(offer => offer.shown == card) }

spec fn value_shown(offers: [Offer], card: Card) -> Int {
  if turned(offers, card) > 0 { card.value() } else { 0 }
}

// Whether a reading has counted just the cards of this hand that these offers show.
spec fn Reading.has_counted(self, hand: Hand, offers: [Offer]) -> Bool {
  @face_down == 3 - turned(offers, hand[0]) - turned(offers, hand[1]) - turned(offers, hand[2])
    and @shown_value
      == value_shown(offers, hand[0]) + value_shown(offers, hand[1]) + value_shown(offers, hand[2])
}

proof fn shown_cards_are_counted_once(side: Side, trader: Trader, made: Int) {
  require 0 <= made <= trader.offers.size
  claim Reading.of(side, trader.offers[..made]).has_counted(trader.hand, trader.offers[..made])

  if made > 0 {
    shown_cards_are_counted_once(side, trader, made - 1)
    spec (earlier, offers) = (trader.offers[..made - 1], trader.offers[..made])
    spec latest = trader.offers[made - 1]
    one_more_offer_is_read(side, earlier, latest, offers)
    prove every card in trader.hand {
      turned(offers, card) == turned(earlier, card) + (if latest.shown == card { 1 } else { 0 })
    }

    prove every card in trader.hand { turned(offers, card) <= 1 }
  }
}

// What a hand would be worth if each of its face-down cards had this value.
pub spec fn worth_supposing(trader: Trader, guess: Int) -> Int {
  supposed(trader, 0, guess) + supposed(trader, 1, guess) + supposed(trader, 2, guess)
}

spec fn supposed(trader: Trader, place: Int, guess: Int) -> Int {
  require 0 <= place < hand_size

  if trader.has_shown(trader.hand[place]) { trader.hand[place].value() } else { guess }
}

// A listener only guesses at the cards that are face down, and takes the rest at their true value.
pub proof fn only_hidden_cards_are_guessed(side: Side, trader: Trader, guess: Int) {
  spec reading = Reading.of(side, trader.offers)
  claim reading.shown_value + reading.face_down * guess == worth_supposing(trader, guess)

  shown_cards_are_counted_once(side, trader, trader.offers.size)
  prove every card in trader.hand {
    turned(trader.offers, card) == if trader.has_shown(card) { 1 } else { 0 }
  }
}

// Anyone can tell from the offers how many of a side's cards are face down.
pub proof fn the_offers_tell_how_many_are_hidden(side: Side, trader: Trader) {
  claim trader.face_down().size == Reading.of(side, trader.offers).face_down

  only_hidden_cards_are_guessed(side, trader, 0)
  only_hidden_cards_are_guessed(side, trader, 1)
}

pub proof fn silence_never_helps(reading: Reading, wariness: Wariness) {
  claim reading.side.benefit(
    reading.after(none).hand_guess(wariness) - reading.hand_guess(wariness)
  ) <= 0
}

pub proof fn opening_in_silence_costs(side: Side, silence: Offer, wariness: Wariness) {
  require silence.shown is none
  claim Reading.of(side, []).hand_guess(wariness) == 300
  claim side.benefit(Reading.of(side, [silence]).hand_guess(wariness) - 300) == -12 * wariness
}

// After two silences or three, as after one, the next one still costs something.
pub proof fn every_silence_of_a_closed_hand_costs(side: Side, offers: [Offer], wariness: Wariness) {
  require 1 <= offers.size <= max_offers / 2 and offers.all(offer => offer.shown is none)
  claim side.benefit(
    Reading.of(side, offers).hand_guess(wariness)
      - Reading.of(side, offers[..offers.size - 1]).hand_guess(wariness)
  ) < 0
}
