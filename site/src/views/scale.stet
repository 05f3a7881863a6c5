// The range of prices that a deal's chart and slider cover.
import ../rules/cards { average_value, hand_size, spread }
import ../rules/deal { highest_price, lowest_price }
import ../rules/round { Round }

pub data Scale { low: Int, high: Int }

// The scale holds every worth that the player's own cards allow, with room to haggle, and every
// offer so far. It doesn't depend on a hidden card, which it would otherwise give away.
pub fn Scale.of(round: Round) -> Scale {
  middle = round.value_held_by(round.player) + hand_size * average_value
  var low = middle - hand_size * spread - 60, high = middle + hand_size * spread + 60
  for offer in round.deal.seller.offers + round.deal.buyer.offers {
    low = min(low, offer.price)
    high = max(high, offer.price)
  }

  Scale {
    low: max(low / 100 * 100, lowest_price),
    high: min(high.ceil_div(100) * 100, highest_price),
  }
}

// How far along the scale a price lies, from 0 to 1.
pub fn Scale.fraction(self, price: Int) -> F64 {
  F64(price.clamp(@low, @high) - @low) / F64(@high - @low)
}

pub fn Scale.ticks(self) -> List<Int> {
  List.filled_by(@high / 100 + 1, i => i * 100).filter(tick => tick >= @low)
}
