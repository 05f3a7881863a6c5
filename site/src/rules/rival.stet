// How a rival haggles. Everything here is decided from a Seat, so a rival can't peek.
import json { Json }
import ./cards { Card, Side, value_of }
import ./deal {
  Deal, Move, Offer, Price, bonus_after, full_bonus, highest_price, lowest_price, max_offers,
}
import ./reading { Reading, Wariness, most_wary }
import ./seat { Seat }

// Greed is the percentage of the bonus that a rival asks for on top of a fair price. Firmness is
// the percentage of the next bonus that an offer has to be worth to them before they take it.
pub table Rival | first_wariness: Wariness | greed: Int | firmness: Int {
  tobias        | 3                        | 20         | 35
  soraya        | 6                        | 35         | 60
  ilyas         | 9                        | 45         | 80
}

pub const biggest_bluff = 80
pub const price_step = 5

// A secret amount that's added to a rival's opening margin, so that their prices hint at their
// cards without giving them away.
pub type Bluff = Int where 0 <= it <= biggest_bluff

// A rival's frame of mind for one deal.
pub data Temper is Json { rival: Rival, wariness: Wariness, bluff: Bluff }

pub fn Temper.choose(self, seat: Seat) -> Move {
  require seat.offer_count() <= max_offers

  // A rival never agrees to a price that they expect to lose by.
  claim if result == :accept {
    seat.price_heard() is some(price) and seat.gain_by_accepting(price, @wariness) >= 0
  }

  // Nor do they offer such a price, or turn one down only to offer a worse one for themselves.
  claim if result is :offer(offer) {
    seat.gain_by_offering(offer.price, @wariness) >= 0
      and (if seat.price_heard() is some(price) { seat.side.benefit(offer.price - price) > 0 })
  }

  // Every offer is priced on a guess at the worth, which is where silence comes in.
  claim if result is :offer(offer) {
    offer.price == @price_for(seat.side, seat.guess_worth(@wariness), seat.offer_count())
  }

  // They leave only when no offer is left and the last one would be a loss, so a rival who refused
  // everything wouldn't do. Nor do they haggle over a price that gives them the whole bonus.
  claim if result == :walk_away {
    seat.offer_count() == max_offers
      and (if seat.price_heard() is some(price) { seat.gain_by_accepting(price, @wariness) < 0 })
  }

  claim if seat.price_heard() is some(price)
      and seat.gain_by_accepting(price, @wariness) >= bonus_after(seat.offer_count()) {
    result == :accept
  }

  // They show a card only if it does more for their price than silence, and if any would, they do.
  claim if result is :offer(offer) {
    if offer.shown is some(card) {
      impression(seat, card) > impression(seat, none)
    } else {
      every card in seat.own.hand {
        if seat.own.can_show(card) { impression(seat, card) <= impression(seat, none) }
      }
    }
  }

  if seat.price_heard() is some(price) and @would_take(seat, price) { return :accept }
  if seat.offer_count() == max_offers { return :walk_away }
  price = @price_for(seat.side, seat.guess_worth(@wariness), seat.offer_count())
  :offer(Offer { price, shown: best_to_show(seat) })
}

fn Temper.would_take(self, seat: Seat, price: Price) -> Bool {
  hoped_for = bonus_after(seat.offer_count() + 1) * @rival.firmness / 100
  seat.gain_by_accepting(price, @wariness) >= hoped_for
}

// A rival names their guess plus a margin, and the margin shrinks along with the bonus.
fn Temper.price_for(self, side: Side, guess: Int, offers_made: Int) -> Price {
  opening_margin = full_bonus * @rival.greed / 100 + @bluff
  margin = opening_margin * bonus_after(offers_made + 1) / full_bonus
  round_price(guess + side.benefit(margin))
}

pub fn round_price(amount: Int) -> Price {
  ((amount + price_step / 2) / price_step * price_step).clamp(lowest_price, highest_price)
}

// A rival turns over a card only if that does more for their price than silence would.
fn best_to_show(seat: Seat) -> Card? {
  claim if result is some(card) {
    seat.own.can_show(card) and impression(seat, card) > impression(seat, none)
  }

  best = try seat.own.face_down().max_by(card => card.help_to(seat.side))
  if impression(seat, best) > impression(seat, none) { best } else { none }
}

fn impression(seat: Seat, shown: Card?) -> Int {
  seat.side.benefit(seat.own_hand_after(shown).hand_guess(most_wary))
}

// What a rival weighs, in choosing a card, is the guess that a fully wary listener will really have
// once the offer is made.
pub proof fn an_impression_is_the_listeners_next_guess(seat: Seat, offer: Offer) {
  require seat.offer_count() < max_offers

  spec offers = seat.own.offers + [offer]
  claim impression(seat, offer.shown)
    == seat.side.benefit(Reading.of(seat.side, offers).hand_guess(10))
}

pub proof fn moves_are_legal(temper: Temper, deal: Deal) {
  require not deal.is_over()
  claim deal.refusal(deal.turn(), temper.choose(Seat.at(deal, deal.turn()))) is none
}

// Two deals that differ only in the cards that the player is hiding get the same move.
pub proof fn never_peeks(temper: Temper, side: Side, one: Deal, another: Deal) {
  require identical(one.trader(side), another.trader(side))
  require one.trader(side.other()).offers == another.trader(side.other()).offers
  claim temper.choose(Seat.at(one, side)) == temper.choose(Seat.at(another, side))
}

// Other things being equal, one more silence from the player never gets them a better offer. This
// is about the price that a rival has in mind at any count of offers, even if they go on to accept.
// `the_counter_to_a_silence_is_no_better` is only about a counter that's made.
pub proof fn silence_never_wins_a_better_offer(temper: Temper, seat: Seat, offers_made: Int) {
  require 0 <= offers_made < max_offers

  spec own = value_of(seat.own.hand)
  spec before = own + seat.their_hand().hand_guess(temper.wariness)
  spec after = own + seat.their_hand().after(none).hand_guess(temper.wariness)
  claim seat.side.benefit(
    temper.price_for(seat.side, after, offers_made)
      - temper.price_for(seat.side, before, offers_made)
  ) >= 0
}

// A player who opens in silence is offered strictly worse terms than an average hand would get.
pub proof fn opening_silence_worsens_the_offer(temper: Temper, seat: Seat, silence: Offer) {
  require silence.shown is none and seat.heard == [silence] and seat.own.offers.size <= 1

  spec unsuspecting = value_of(seat.own.hand) + 300
  claim if temper.choose(seat) is :offer(offer) {
    seat.side.benefit(offer.price - temper.price_for(seat.side, unsuspecting, seat.offer_count()))
      > 0
  }
}

// At any point in a deal, the counter to a silence is no better for the player than the price that
// the rival would have named at that point had they not heard it.
pub proof fn the_counter_to_a_silence_is_no_better(
  temper: Temper,
  before: Seat,
  silence: Offer,
  seat: Seat,
) {
  require silence.shown is none and seat.heard == before.heard + [silence]
  require seat.side == before.side and seat.own.hand == before.own.hand
  require seat.offer_count() <= max_offers

  spec unmoved = before.guess_worth(temper.wariness)
  claim seat.side.benefit(seat.guess_worth(temper.wariness) - unmoved) >= 0
  claim if temper.choose(seat) is :offer(offer) {
    seat.side.benefit(offer.price - temper.price_for(seat.side, unmoved, seat.offer_count())) >= 0
  }

  reading.one_more_offer_is_read(seat.side.other(), before.heard, silence, seat.heard)
}

// The player's prices may decide whether the rival counters, but never what the counter is.
pub proof fn a_counter_ignores_the_prices_heard(temper: Temper, one: Seat, another: Seat) {
  require one.side == another.side and identical(one.own, another.own)
  require one.heard.size == another.heard.size and one.offer_count() <= max_offers
  require every i in 0..one.heard.size { one.heard[i].shown == another.heard[i].shown }
  claim if temper.choose(one) is :offer(first) and temper.choose(another) is :offer(second) {
    first == second
  }

  reading.prices_are_not_read(one.side.other(), one.heard, another.heard)
}
