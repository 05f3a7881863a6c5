// What one side can make of the other's hand, from what was shown and what was held back.
//
// The listener supposes that anyone leads with their best card. So a card that's shown is a
// ceiling on the rest, and a silence means that nothing left is worth showing.
import ./cards { Card, Side, average_value, hand_size, spread }
import ./deal { Offer }

pub const most_wary = 10

// How much of that reasoning a listener acts on, in tenths.
pub type Wariness = Int where 3 <= it <= most_wary

pub type Reading {
  // This is the side whose hand is being read.
  pub readonly side: Side,
  pub readonly shown_value: Int = 0,
  pub readonly face_down: Int = hand_size,
  // How much better for its holder a face-down card is thought to be than the worst card.
  hope: Int = spread,
}
  claim 0 <= @hope <= spread and 0 <= @face_down <= hand_size
  claim @shown_value >= (hand_size - @face_down) * (average_value - spread)
  claim @shown_value <= (hand_size - @face_down) * (average_value + spread)

pub fn Reading.of(side: Side, offers: [Offer]) -> Reading {
  claim result.side == side

  var reading = Reading { side }
  for offer in offers { reading = reading.after(offer.shown) }

  reading
}

// The reading after one more offer, which shows this card or is silent.
pub fn Reading.after(self, shown: Card?) -> Reading {
  if @face_down == 0 { return self }
  card = shown else return Reading { ..self, hope: @hope / 2 }

  // The rest lie between the worst card and this one, so on average they're halfway.
  halfway = (card.help_to(@side) + spread) / 2
  Reading {
    side: @side,
    shown_value: @shown_value + card.value(),
    face_down: @face_down - 1,
    hope: min(@hope, halfway),
  }
}

// The value that a listener puts on each card that's still face down.
pub fn Reading.card_guess(self, wariness: Wariness) -> Int {
  // However wary the listener is, the guess is a value that a card could have.
  claim (result - average_value).abs() <= spread

  doubt = (spread - @hope) * wariness / most_wary
  average_value - @side.benefit(doubt)
}

pub fn Reading.hand_guess(self, wariness: Wariness) -> Int {
  // A hand that's all face up is taken at its true value.
  claim if @face_down == 0 { result == @shown_value }

  @shown_value + @face_down * @card_guess(wariness)
}

pub proof fn silence_never_helps(reading: Reading, wariness: Wariness) {
  claim reading.side.benefit(
    reading.after(none).hand_guess(wariness) - reading.hand_guess(wariness)
  ) <= 0
}

pub proof fn opening_in_silence_costs(side: Side, silence: Offer, wariness: Wariness) {
  require silence.shown is none
  claim Reading.of(side, []).hand_guess(wariness) == 300
  claim side.benefit(Reading.of(side, [silence]).hand_guess(wariness) - 300) == -12 * wariness
}
