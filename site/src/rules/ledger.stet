// The ledger, which adds up what each side gained and what keeping quiet was worth to them.
import fields
import ./cards { Side }
import ./game { Game }
import ./reading { the_offers_tell_how_many_are_hidden }
import ./round { Round }

// The two who keep a score, and who change sides from one deal to the next.
pub type Party = player | opponent

pub fn Party.side_in(self, round: Round) -> Side {
  if self == :player { round.player } else { round.opponent() }
}

pub data Tally { gain: Int, face_down: Int, from_silence: Int }

pub fn Tally.of(rounds: [Round], party: Party) -> Tally {
  // Each party is credited with their own side of each deal, whichever role they had in it.
  claim result.gain == rounds.sum(round => round.deal.gain(side_of(party, round)))
  claim result.from_silence == rounds.sum(round => round.account(side_of(party, round)).own_silence)

  Tally {
    gain: total_gain(rounds, party),
    face_down: rounds.sum(round => round.deal.trader(party.side_in(round)).face_down().size),
    from_silence: rounds.sum(round => round.account(party.side_in(round)).own_silence),
  }
}

spec fn side_of(party: Party, round: Round) -> Side {
  if (party == :player) == (round.player == :seller) { :seller } else { :buyer }
}

pub fn total_gain(rounds: [Round], party: Party) -> Int {
  rounds.sum(round => round.deal.gain(party.side_in(round)))
}

pub fn total_bonus(rounds: [Round]) -> Int { rounds.sum(round => round.deal.bonus()) }

pub proof fn the_ledger_balances(rounds: [Round]) {
  require rounds.all(round => round.deal.is_over())
  claim total_gain(rounds, :player) + total_gain(rounds, :opponent) == total_bonus(rounds)
}

// The rounds that the score and the ledger are given always meet that condition.
pub proof fn every_games_ledger_balances(game: Game) {
  claim Tally.of(game.settled(), :player).gain + Tally.of(game.settled(), :opponent).gain
    == total_bonus(game.settled())

  the_ledger_balances(game.settled())
}

// The figures in one deal's line.
pub data Entry { player_hidden: Int, opponent_hidden: Int, outcome: Outcome? }

// The figures that are known once a deal is over. It has a price only if the rug was sold.
pub data Outcome { worth: Int, price: Int?, player_gain: Int, opponent_gain: Int, bonus: Int }

pub Entry is fields.Fields
pub Outcome is fields.Fields

// An open deal's entry holds no worth, so not even sorting by it can tell what's face down.
pub fn Entry.of(round: Round) -> Entry {
  claim (result.outcome is none) == (round.deal.stage == :haggling)
  claim if result.outcome is some(outcome) {
    outcome.worth == round.deal.worth()
      and outcome.price == (if round.deal.stage == :sold { round.deal.price() } else { none })
      and outcome.player_gain == round.deal.gain(side_of(:player, round))
      and outcome.opponent_gain == round.deal.gain(side_of(:opponent, round))
      and outcome.bonus == round.deal.bonus()
  }

  Entry {
    player_hidden: round.deal.trader(round.player).face_down().size,
    opponent_hidden: round.deal.trader(round.opponent()).face_down().size,
    outcome: Outcome.of(round),
  }
}

fn Outcome.of(round: Round) -> Outcome? {
  deal = round.deal
  if not deal.is_over() { return none }
  Outcome {
    worth: deal.worth(),
    price: if deal.stage == :sold { deal.price() } else { none },
    player_gain: deal.gain(round.player),
    opponent_gain: deal.gain(round.opponent()),
    bonus: deal.bonus(),
  }
}

// At any point in a game, the last three columns add up to the score and to the bonus that's saved.
pub proof fn the_lines_add_up_to_the_score(game: Game) {
  claim game.rounds().sum(round => Entry.of(round).outcome?.player_gain else 0)
    == total_gain(game.settled(), :player)
  claim game.rounds().sum(round => Entry.of(round).outcome?.opponent_gain else 0)
    == total_gain(game.settled(), :opponent)
  claim game.rounds().sum(round => Entry.of(round).outcome?.bonus else 0)
    == total_bonus(game.settled())
}

// Nobody learns anything from an open deal's line that the offers haven't told them.
pub proof fn an_open_line_gives_nothing_away(one: Round, another: Round) {
  require one.player == another.player
  require one.deal.stage == :haggling and another.deal.stage == :haggling
  require identical(one.deal.seller.offers, another.deal.seller.offers)
  require identical(one.deal.buyer.offers, another.deal.buyer.offers)
  claim Entry.of(one) == Entry.of(another)

  the_offers_tell_how_many_are_hidden(:seller, one.deal.seller)
  the_offers_tell_how_many_are_hidden(:seller, another.deal.seller)
  the_offers_tell_how_many_are_hidden(:buyer, one.deal.buyer)
  the_offers_tell_how_many_are_hidden(:buyer, another.deal.buyer)
}

// Whoever has the larger figure, or none for a tie.
pub fn leader(player: Int, opponent: Int) -> Party? {
  if player > opponent { :player } else if opponent > player { :opponent } else { none }
}
