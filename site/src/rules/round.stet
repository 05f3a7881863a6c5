// One deal between the player and their opponent, and the account of where its gains came from.
import json { Json }
import ./cards { Card, Side, value_of }
import ./deal { Deal, Offer, lowest_price }
import ./reading { Reading, Wariness, most_wary, worth_supposing }
import ./rival { Temper }
import ./seat { Seat }

// The page advises the player as the wariest of listeners would.
pub const player_wariness: Wariness = most_wary

// A round is told from the seat of its player. In a game, that's whoever plays alone, or else the
// first named friend. Their opponent is a rival, who has a temper, or the other friend, who hasn't.
pub data Round is Json { deal: Deal, player: Side, temper: Temper? }

pub fn Round.opponent(self) -> Side { @player.other() }

pub fn Round.seat(self) -> Seat { Seat.at(@deal, @player) }

// The guess at the rug's worth that the page gives to whoever has this side.
pub fn Round.advised_guess(self, side: Side) -> Int {
  Seat.at(@deal, side).guess_worth(player_wariness)
}

pub fn Round.is_turn_of(self, side: Side) -> Bool { not @deal.is_over() and @deal.turn() == side }

// Whether the player has an offer left to make, with which this card could be shown.
pub fn Round.can_show(self, card: Card) -> Bool {
  // On the player's turn, that's just when the rules would take an offer that shows it.
  claim if @is_turn_of(@player) {
    result == (@deal.refusal(@player, :offer(Offer { price: lowest_price, shown: card })) is none)
  }

  own = @deal.trader(@player)
  not @deal.is_over() and own.has_offer_left() and own.can_show(card)
}

// The cards that the player has seen. They're all turned over when the deal ends.
pub fn Round.known_cards(self) -> List<Card> {
  if @deal.is_over() { @deal.seller.hand[..] + @deal.buyer.hand[..] } else { @seat().known_cards() }
}

pub fn Round.reading_of(self, side: Side) -> Reading { Reading.of(side, @deal.trader(side).offers) }

// The wariness of whoever is listening to this side. For a person, it's that of the page's advice.
pub fn Round.wariness_toward(self, side: Side) -> Wariness {
  claim if @temper is none { result == 10 }

  if side == @player and @temper is some(temper) { temper.wariness } else { player_wariness }
}

pub fn Round.value_held_by(self, side: Side) -> Int { value_of(@deal.trader(side).hand) }

// What the listener takes this side's three cards to be worth.
pub fn Round.guess_at(self, side: Side) -> Int {
  spec card_guess = @reading_of(side).card_guess(@wariness_toward(side))
  claim result == worth_supposing(@deal.trader(side), card_guess)

  proof reading.only_hidden_cards_are_guessed(side, @deal.trader(side), card_guess)
  @reading_of(side).hand_guess(@wariness_toward(side))
}

// How far the listener's guess at a side's face-down cards erred in that side's favor.
pub fn Round.misjudgment_of(self, side: Side) -> Int {
  side.benefit(@guess_at(side) - @value_held_by(side))
}

// One side's gain, split into its four parts.
pub data Account {
  half_bonus: Int = 0,
  // What this side earned because the other misjudged the cards that it kept face down.
  own_silence: Int = 0,
  // The same for the other side's cards, so it's negative when their silence paid them.
  their_silence: Int = 0,
  // How much better the price was than one that's built on both sides' guesses.
  haggling: Int = 0,
}

pub fn Account.total(self) -> Int { @half_bonus + @own_silence + @their_silence + @haggling }

// How far the listener's guess erred in the holder's favor, added up over the face-down cards
// alone.
spec fn earned_by_silence(round: Round, holder: Side) -> Int {
  trader = round.deal.trader(holder)
  wariness = if holder == round.player and round.temper is some(temper) {
    temper.wariness
  } else {
    10
  }

  guess = Reading.of(holder, trader.offers).card_guess(wariness)
  overrated = worth_supposing(trader, guess) - value_of(trader.hand)
  if holder == :seller { overrated } else { -overrated }
}

pub fn Round.account(self, side: Side) -> Account {
  claim result.total() == @deal.gain(side)
  claim if @deal.stage != :sold { result == Account {} }
  claim result.half_bonus * 2 == if @deal.stage == :sold { @deal.bonus() } else { 0 }
  claim if @deal.stage == :sold {
    result.own_silence == earned_by_silence(self, side)
      and result.their_silence == -earned_by_silence(self, side.other())
  }

  if @deal.stage != :sold { return Account {} }
  price = @deal.price() else panic("a rug that's sold has a price")
  prove @deal.worth() == @value_held_by(side) + @value_held_by(side.other()) by { cases side }
  own_guess = @guess_at(side)
  their_guess = @guess_at(side.other())
  Account {
    half_bonus: @deal.bonus() / 2,
    own_silence: side.benefit(own_guess - @value_held_by(side)),
    their_silence: side.benefit(their_guess - @value_held_by(side.other())),
    haggling: side.benefit(price - own_guess - their_guess),
  }
}
