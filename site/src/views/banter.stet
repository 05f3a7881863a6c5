// What a rival says. Until a deal is over, that depends only on what both sides have seen.
import ../rules/cards { Card, Side }
import ../rules/deal { Trader }
import ../rules/rival { Rival }
import ../rules/round { Round }

pub type Mood = calm | doubtful | pleased | sour

// A late silence is the player's first, but follows a card. A lesser card follows a better one.
pub table Cue   | mood: Mood {
  greeting      | :calm
  opening       | :pleased
  first_silence | :doubtful
  late_silence  | :doubtful
  more_silence  | :doubtful
  strong_card   | :calm
  weak_card     | :doubtful
  lesser_card   | :doubtful
  open_hand     | :pleased
  won           | :pleased
  even          | :calm
  lost          | :sour
  no_deal       | :sour
}

// A rival calls a deal even if the two gains are within this of each other.
const close_call = 40

spec fn is_better(card: Card, other: Card, holder: Side) -> Bool {
  if holder == :seller { card.value() > other.value() } else { card.value() < other.value() }
}

// Whether all that a cue's words take for granted is true of the cards that the player has shown.
spec fn Cue.fits(self, round: Round) -> Bool {
  player = round.deal.trader(round.player)
  match self {
    :greeting | :opening | :first_silence => every offer in player.offers { offer.shown is none }
    :late_silence | :more_silence => player.offers.last() is some(latest) and latest.shown is none
    :strong_card | :weak_card => player.offers.last()?.shown is some(card)
      and every offer in player.offers {
        if offer.shown is some(other) { not is_better(other, card, round.player) }
      }
    :lesser_card => player.offers.last()?.shown is some(card) and any offer in player.offers {
      offer.shown is some(other) and is_better(other, card, round.player)
    }
    :open_hand => every card in player.hand { player.has_shown(card) }
    :won | :even | :lost | :no_deal => round.deal.is_over()
  }
}

fn has_shown_better(trader: Trader, card: Card, side: Side) -> Bool {
  trader.offers.any(
    offer => offer.shown is some(other) and other.help_to(side) > card.help_to(side)
  )
}

pub fn Cue.of(round: Round) -> Cue {
  claim result.fits(round)

  if round.deal.stage == :abandoned { return :no_deal }
  if round.deal.stage == :sold {
    lead = round.deal.gain(round.opponent()) - round.deal.gain(round.player)
    return if lead > close_call { :won } else if lead < -close_call { :lost } else { :even }
  }

  player = round.deal.trader(round.player)
  latest = player.offers.last()
    else return if round.player == :seller { :greeting } else { :opening }
  if player.face_down().is_empty() { return :open_hand }
  match latest.shown {
    some(card) if has_shown_better(player, card, round.player) => :lesser_card
    some(card) if card.help_to(round.player) > 0 => :strong_card
    some(_) => :weak_card
    none if player.offers.size == 1 => :first_silence
    none if player.offers.count(offer => offer.shown is none) == 1 => :late_silence
    none => :more_silence
  }
}

pub table line(rival: Rival, cue: Cue) -> Str {
  :tobias | :greeting      => "Oh, that would look lovely in the hall. How much is it?"
  :tobias | :opening       => "It was my aunt's. She was terribly fond of it."
  :tobias | :first_silence => "Nothing to show? I expect it's mostly fine."
  :tobias | :late_silence  => "Nothing more to show? I expect the rest is mostly fine."
  :tobias | :more_silence  => "You're awfully quiet. The guidebook warned me about that."
  :tobias | :strong_card   => "Goodness, I'd never have spotted that."
  :tobias | :weak_card     => "Is that your best card? Oh dear."
  :tobias | :lesser_card   => "Oh. That doesn't help you as much as the first one, does it?"
  :tobias | :open_hand     => "All three! How very decent of you."
  :tobias | :won           => "Did I just win? I must write home."
  :tobias | :even          => "That seems fair all round. Shake on it!"
  :tobias | :lost          => "Ah. I shan't mention this one on the postcard."
  :tobias | :no_deal       => "What a pity. And the tea's gone cold."
  :soraya | :greeting      => "Every rug has a flaw. Name your price, and show me this one's."
  :soraya | :opening       => "Sit, drink. For you, I'm practically giving it away."
  :soraya | :first_silence => "If you had good news, you'd have told me."
  :soraya | :late_silence  => "If the rest were good news, you'd have told me."
  :soraya | :more_silence  => "Silent again? Then it's worse than I thought."
  :soraya | :strong_card   => "Granted. But I notice what you didn't turn over."
  :soraya | :weak_card     => "If that's what you show, I can imagine what you hide."
  :soraya | :lesser_card   => "Your first card made a stronger case. I hadn't forgotten it."
  :soraya | :open_hand     => "An open hand. How unusual."
  :soraya | :won           => "A pleasure. Do come again, and bring your purse."
  :soraya | :even          => "Neither of us is happy, so it must be fair."
  :soraya | :lost          => "Well played. I have a long memory."
  :soraya | :no_deal       => "Then we've both wasted good tea."
  :ilyas  | :greeting      => "Fifty years I've looked at rugs. Begin."
  :ilyas  | :opening       => "I don't need to sell it. Remember that."
  :ilyas  | :first_silence => "Your silence is the loudest thing in this market."
  :ilyas  | :late_silence  => "Your silence is the loudest thing in this market."
  :ilyas  | :more_silence  => "Say nothing, by all means. I assume the worst."
  :ilyas  | :strong_card   => "Hm. So that is the best of them."
  :ilyas  | :weak_card     => "A poor card, and still your best. Noted."
  :ilyas  | :lesser_card   => "Weaker than your first. As I expected."
  :ilyas  | :open_hand     => "At last, nothing left to guess."
  :ilyas  | :won           => "Consider the difference a fee for the lesson."
  :ilyas  | :even          => "Correct, more or less."
  :ilyas  | :lost          => "It has been some years since anyone did that."
  :ilyas  | :no_deal       => "The rug will outlast us both."
}

pub proof fn a_remark_depends_on_no_face_down_card(one: Round, another: Round) {
  require one.player == another.player and not one.deal.is_over() and not another.deal.is_over()
  require identical(one.deal.trader(one.player).offers, another.deal.trader(one.player).offers)
  claim Cue.of(one) == Cue.of(another)
}

pub proof fn only_the_best_card_shown_is_called_best(rival: Rival, cue: Cue) {
  claim if line(rival, cue).contains("best") { cue is :strong_card | :weak_card }
}

// The rival's offer in their own words, if one is waiting for an answer.
pub fn pitch(round: Round) -> Text? {
  if not round.is_turn_of(round.player) { return none }
  offer = try round.seat().heard.last()
  terms = if round.player == :seller {
    "I'll give {offer.price}."
  } else {
    "Yours for {offer.price}."
  }

  if offer.shown is some(card) { "Look: {card.title().lower_ascii()}. {terms}" } else { terms }
}
