// Cards and deals that several files' tests share.
import ./cards { Card, Side }
import ./deal { Deal, Move, Offer, Price }
import ./friends { Friends }
import ./rival { Temper }
import ./round { Round }

pub const fine_dye = Card { aspect: :dye, grade: :fine }
pub const moth_damage = Card { aspect: :pile, grade: :ruined }
pub const plain_wool = Card { aspect: :wool, grade: :plain }
pub const coarse_knots = Card { aspect: :knots, grade: :poor }
pub const gold_tassels = Card { aspect: :fringe, grade: :superb }
pub const signed_piece = Card { aspect: :origin, grade: :fine }

// A whole game in market 4242, as the first release played and saved it.
pub const first_release: [u8] = embed "first_release.json"

// The seller's cards come to 260 and the buyer's to 380, so the rug is worth 640.
pub fn sample_deal() -> Deal {
  Deal([fine_dye, moth_damage, plain_wool], [coarse_knots, gold_tassels, signed_piece])
}

pub fn offer(price: Price, shown: Card? = none) -> Move { :offer(Offer { price, shown }) }

pub fn after(moves: [Move], take from: Deal = sample_deal()) -> Deal {
  var deal = from
  for move in moves { deal.play(deal.turn(), move) }
  deal
}

pub const soraya = Temper { rival: :soraya, wariness: 6, bluff: 24 }

pub fn round_after(player: Side, moves: [Move], temper: Temper? = soraya) -> Round {
  Round { deal: after(moves), player, temper }
}

pub fn ana_and_ben() -> Friends { Friends { first: "Ana", second: "Ben" } }

// A sale, a purchase, and a deal that fell through.
pub fn sample_rounds() -> List<Round> {
  [
    round_after(:seller, [offer(900, shown: fine_dye), offer(625, shown: coarse_knots), :accept]),
    round_after(:buyer, [offer(760, shown: fine_dye), :accept]),
    round_after(:seller, [:walk_away]),
  ]
}

// A whole game: three sales, three purchases and two deals that fell through.
pub fn eight_rounds() -> List<Round> {
  first = sample_rounds()
  (sale, purchase) = (first[0], first[1])
  first + [purchase, sale, round_after(:buyer, [:walk_away]), sale, purchase]
}
