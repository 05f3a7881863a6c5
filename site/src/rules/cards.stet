// The cards. Each is one true fact about a rug, and adds its value to the rug's worth.
import json { Json }

pub table Aspect | label: Str {
  dye            | "Dye"
  knots          | "Knots"
  wool           | "Wool"
  pile           | "Pile"
  fringe         | "Fringe"
  origin         | "Origin"
}

pub table Grade | value: Int {
  ruined        | 20
  poor          | 60
  plain         | 100
  fine          | 140
  superb        | 180
}

pub const average_value = 100

// No card's value is further than this from the average.
pub const spread = 80

claim every grade: Grade { (grade.value - average_value).abs() <= spread }

pub data Card is Json { aspect: Aspect, grade: Grade }

pub fn Card.value(self) -> Int { @grade.value }

pub fn Card.title(self) -> Str { titles(@aspect)[Int(@grade)] }

// Each aspect's titles run from its worst grade to its best.
table titles(aspect: Aspect) -> [Str; 5] {
  :dye    => ["Bleeding dye", "Sun-faded", "Honest dye", "Fine dye", "True madder"]
  :knots  => ["Slack knots", "Coarse knots", "Even knots", "Tight knots", "Master's knots"]
  :wool   => ["Matted wool", "Scratchy wool", "Plain wool", "Highland wool", "Spun with silk"]
  :pile   => ["Moth damage", "Worn patch", "Sound pile", "Thick pile", "Never trodden"]
  :fringe => ["Torn fringe", "Frayed ends", "Tidy fringe", "Braided ends", "Gold tassels"]
  :origin => ["Forged label", "Factory copy", "Village loom", "Signed piece", "Palace loom"]
}

pub const hand_size = 3

pub type Hand = [Card; 3]

pub fn value_of(hand: Hand) -> Int { hand[0].value() + hand[1].value() + hand[2].value() }

pub type Side = seller | buyer

pub table Side.other(self) -> Side {
  :seller => :buyer
  :buyer  => :seller
}

// Turns a rise in price into what it means for this side, which is good only for the seller.
pub fn Side.benefit(self, rise: Int) -> Int {
  if self == :seller { rise } else { -rise }
}

// How much better than an average card this one is for a side's price.
pub fn Card.help_to(self, side: Side) -> Int { side.benefit(@value() - average_value) }
