// The rules of one deal: who may do what, and what each side gains.
import json { Json }
import ./cards { Card, Hand, Side, value_of }

pub const max_offers = 8
pub const full_bonus = 160
pub const cost_of_delay = 20
pub const lowest_price = 50
pub const highest_price = 1200

pub type Price = Int where lowest_price <= it <= highest_price

// An offer that shows no card is a silence.
pub data Offer is Json { price: Price, shown: Card? = none }

pub type Move = offer(Offer) | accept | walk_away
pub type Stage = haggling | sold | abandoned

pub type Refusal =
  | deal_is_over
  | out_of_turn
  | nothing_to_accept
  | no_offers_left
  | not_a_face_down_card

// One side's cards, and the offers that it has made.
pub type Trader { pub readonly hand: Hand, pub readonly offers: List<Offer> = [] }
  // A revealed card is always true: it's one of the cards that this side was dealt.
  // allow(slow-guard): the inner loop is over three cards.
  claim every offer in @offers {
    if offer.shown is some(card) { @hand.has(card) }
  }
  // A card can only be turned over once, so the listener never counts it twice.
  // allow(slow-guard): the outer loop is over three cards.
  claim every card in @hand { @offers.count(offer => offer.shown == card) <= 1 }
  claim is_of_three_aspects(@hand)

pub Trader is Json

fn is_of_three_aspects(hand: Hand) -> Bool {
  hand[0].aspect != hand[1].aspect
    and hand[0].aspect != hand[2].aspect
    and hand[1].aspect != hand[2].aspect
}

fn share_no_aspect(one: Hand, another: Hand) -> Bool {
  one.all(card => another.all(other => other.aspect != card.aspect))
}

pub fn Trader.has_shown(self, card: Card) -> Bool { @offers.any(offer => offer.shown == card) }

pub fn Trader.can_show(self, card: Card) -> Bool { @hand.has(card) and not @has_shown(card) }

// The sides take turns, so each has half of a deal's offers.
pub fn Trader.has_offer_left(self) -> Bool { @offers.size < max_offers / 2 }

pub fn Trader.face_down(self) -> List<Card> { @hand.filter(card => not @has_shown(card)) }

pub type Deal {
  pub readonly seller: Trader,
  pub readonly buyer: Trader,
  pub readonly stage: Stage = :haggling,
}
  // The seller opens, and then the two sides take turns.
  claim 0 <= @seller.offers.size - @buyer.offers.size <= 1
  claim @seller.offers.size + @buyer.offers.size <= max_offers
  claim if @stage == :sold { @seller.offers.size > 0 }
  // A rug has one card for each aspect.
  claim share_no_aspect(@seller.hand, @buyer.hand)
  // No method, even one that's added later, changes a card or reopens a deal.
  claim every method {
    @seller.hand == old @seller.hand
      and @buyer.hand == old @buyer.hand
      and (if old @stage != :haggling { identical(self, old self) })
  }

pub Deal is Json

pub fn Deal.new(seller: Hand, buyer: Hand) -> Deal {
  require is_of_three_aspects(seller) and is_of_three_aspects(buyer)
  require share_no_aspect(seller, buyer)

  Deal { seller: Trader { hand: seller }, buyer: Trader { hand: buyer } }
}

pub fn Deal.trader(self, side: Side) -> read Trader {
  if side == :seller { @seller } else { @buyer }
}

pub fn Deal.worth(self) -> Int {
  claim result == @seller.hand.sum(card => card.value()) + @buyer.hand.sum(card => card.value())

  value_of(@seller.hand) + value_of(@buyer.hand)
}

pub fn Deal.is_over(self) -> Bool { @stage != :haggling }

pub fn Deal.offer_count(self) -> Int { @seller.offers.size + @buyer.offers.size }

pub fn Deal.turn(self) -> Side {
  if @seller.offers.size == @buyer.offers.size { :seller } else { :buyer }
}

// Both sides' offers, in the order that they were made.
pub fn Deal.history(self) -> List<(Side, Offer)> {
  List.filled_by(@offer_count(), i => {
    side = if i % 2 == 0 { Side.seller } else { :buyer }
    (side, @trader(side).offers[i / 2])
  })
}

// The latest offer's price, which is the rug's price once it's sold.
pub fn Deal.price(self) -> Price? { @trader(@turn().other()).offers.last()?.price }

// The bonus that's left when this many offers have been made. The first offer is free.
pub fn bonus_after(offers: Int) -> Int { full_bonus - cost_of_delay * max(offers - 1, 0) }

// Walking away forfeits what's left of the bonus.
pub fn Deal.bonus(self) -> Int {
  claim 0 <= result <= full_bonus
  claim (result == 0) == (@stage == :abandoned)
  claim if @stage != :abandoned { result == 160 - 20 * max(@offer_count() - 1, 0) }

  if @stage == :abandoned { 0 } else { bonus_after(@offer_count()) }
}

// Each side gets half of the bonus, and then wins or loses the gap between price and worth.
pub fn gain_at(side: Side, price: Int, worth: Int, bonus: Int) -> Int {
  bonus / 2 + side.benefit(price - worth)
}

pub fn Deal.gain(self, side: Side) -> Int {
  claim if @stage != :sold { result == 0 }
  claim if @stage == :sold {
    @price() is some(price)
      and result
        == @bonus() / 2 + (if side == :seller { price - @worth() } else { @worth() - price })
  }

  if @stage == :sold and @price() is some(price) {
    gain_at(side, price, @worth(), @bonus())
  } else {
    0
  }
}

pub proof fn gains_add_up_to_the_bonus(deal: Deal) {
  claim if deal.is_over() { deal.gain(:seller) + deal.gain(:buyer) == deal.bonus() }
}

pub proof fn a_fair_price_hurts_nobody(deal: Deal, side: Side) {
  claim if deal.stage == :sold and deal.price() == deal.worth() {
    deal.gain(side) > 0 and deal.gain(side) == deal.gain(side.other())
  }
}

// Says why a move isn't allowed, or gives none if it is.
pub fn Deal.refusal(self, side: Side, move: Move) -> Refusal? {
  // The moves that are allowed are spelled out, since `play` would keep its claims if all were
  // refused.
  spec made = @seller.offers.size + @buyer.offers.size
  spec own = if side == :seller { @seller } else { @buyer }
  spec is_open_to_side = @stage == :haggling and (side == :seller) == (made % 2 == 0)
  claim (result is none)
    == (is_open_to_side and match move {
      :walk_away => true
      :accept => made > 0
      :offer(offer) => made < 8
        and (if offer.shown is some(card) {
          own.hand.has(card) and every earlier in own.offers { earlier.shown != card }
        })
    })

  if @is_over() { return :deal_is_over }
  if side != @turn() { return :out_of_turn }
  match move {
    :accept if @offer_count() == 0 => :nothing_to_accept
    :offer(_) if @offer_count() == max_offers => :no_offers_left
    :offer(Offer { shown: some(card), .. }) if not @trader(side).can_show(card) =>
      :not_a_face_down_card
    else => none
  }
}

// Whether this deal is an earlier one with just this move made in it.
pub spec fn Deal.follows(self, earlier: Deal, side: Side, move: Move) -> Bool {
  (own, was) = (@trader(side), earlier.trader(side))
  identical(@trader(side.other()), earlier.trader(side.other()))
    and own.hand == was.hand
    and match move {
      :offer(offer) => @stage == :haggling and own.offers == was.offers + [offer]
      :accept => @stage == :sold and own.offers == was.offers
      :walk_away => @stage == :abandoned and own.offers == was.offers
    }
}

// Whether this deal is an earlier one, with any number of moves made in it since.
pub fn Deal.continues(self, earlier: Deal) -> Bool {
  if earlier.is_over() { return self == earlier }
  @seller.offers.starts_with(earlier.seller.offers)
    and @buyer.offers.starts_with(earlier.buyer.offers)
    and @seller.hand == earlier.seller.hand
    and @buyer.hand == earlier.buyer.hand
}

pub fn Deal.play(edit self, side: Side, move: Move) {
  // No method changes a card, so the rug's worth never changes either.
  claim @worth() == old @worth()
  claim succeeds == (old @refusal(side, move) is none)
  claim if fails { identical(self, old self) }
  claim if succeeds { @follows(old self, side, move) }

  // Nobody is bound to any price but the one that they accepted.
  claim if succeeds and move == :accept { @price() == old @price() }
  claim if succeeds and move is :offer(offer) {
    @price() == offer.price
      and @bonus() == old @bonus() - (if old @offer_count() == 0 { 0 } else { cost_of_delay })
  }

  if @refusal(side, move) is some(refusal) { fail refusal }
  match move {
    :accept => @stage = :sold
    :walk_away => @stage = :abandoned
    :offer(offer) if side == :seller => @seller.offers.push(offer)
    :offer(offer) => @buyer.offers.push(offer)
  }
}
