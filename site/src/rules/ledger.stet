// The ledger, which adds up what each side gained and what keeping quiet was worth to them.
import fields
import ./cards { Side }
import ./game { Game }
import ./reading { the_offers_tell_how_many_are_hidden }
import ./round { Round }

// The two who keep a score, and who change sides from one deal to the next.
pub type Party = player | opponent

pub fn Party.side_in(self, round: Round) -> Side {
  if self == :player { round.player } else { round.opponent() }
}

pub data Tally { gain: Int, face_down: Int, from_silence: Int }

pub fn Tally.of(rounds: [Round], party: Party) -> Tally {
  // Each party is credited with their own side of each deal, whichever role they had in it.
  claim result.gain == rounds.sum(round => round.deal.gain(side_of(party, round)))
  claim result.from_silence == rounds.sum(round => round.account(side_of(party, round)).own_silence)

  Tally {
    gain: total_gain(rounds, party),
    face_down: rounds.sum(round => round.deal.trader(party.side_in(round)).face_down().size),
    from_silence: rounds.sum(round => round.account(party.side_in(round)).own_silence),
  }
}

spec fn side_of(party: Party, round: Round) -> Side {
  if (party == :player) == (round.player == :seller) { :seller } else { :buyer }
}

pub fn total_gain(rounds: [Round], party: Party) -> Int {
  rounds.sum(round => round.deal.gain(party.side_in(round)))
}

pub fn total_bonus(rounds: [Round]) -> Int { rounds.sum(round => round.deal.bonus()) }

pub proof fn the_ledger_balances(rounds: [Round]) {
  require rounds.all(round => round.deal.is_over())
  claim total_gain(rounds, :player) + total_gain(rounds, :opponent) == total_bonus(rounds)
}

// The rounds that the score and the ledger are given always meet that condition.
pub proof fn every_games_ledger_balances(game: Game) {
  claim Tally.of(game.settled(), :player).gain + Tally.of(game.settled(), :opponent).gain
    == total_bonus(game.settled())

  the_ledger_balances(game.settled())
}

// The figures in one deal's line, with the player's first.
pub data Entry {
  worth: Int? = none,
  price: Int? = none,
  player_hidden: Int,
  opponent_hidden: Int,
  player_gain: Int? = none,
  opponent_gain: Int? = none,
  bonus: Int? = none,
}

pub Entry is fields.Fields

// An open deal's entry holds no worth, so not even sorting by it can tell what's face down.
pub fn Entry.of(round: Round) -> Entry {
  claim result.is_open() == (round.deal.stage == :haggling)
  claim result.price == if round.deal.stage == :sold { round.deal.price() } else { none }
  claim if round.deal.stage == :haggling {
    result == Entry { player_hidden: result.player_hidden, opponent_hidden: result.opponent_hidden }
  } else {
    result.worth == round.deal.worth()
      and result.player_gain == round.deal.gain(side_of(:player, round))
      and result.opponent_gain == round.deal.gain(side_of(:opponent, round))
      and result.bonus == round.deal.bonus()
  }

  deal = round.deal
  so_far = Entry {
    player_hidden: deal.trader(round.player).face_down().size,
    opponent_hidden: deal.trader(round.opponent()).face_down().size,
  }

  if not deal.is_over() { return so_far }
  Entry {
    ..so_far,
    worth: deal.worth(),
    price: if deal.stage == :sold { deal.price() } else { none },
    player_gain: deal.gain(round.player),
    opponent_gain: deal.gain(round.opponent()),
    bonus: deal.bonus(),
  }
}

pub fn Entry.is_open(self) -> Bool { @worth is none }

// At any point in a game, the last three columns add up to the score and to the bonus that's saved.
pub proof fn the_lines_add_up_to_the_score(game: Game) {
  claim game.rounds().sum(round => Entry.of(round).player_gain else 0)
    == total_gain(game.settled(), :player)
  claim game.rounds().sum(round => Entry.of(round).opponent_gain else 0)
    == total_gain(game.settled(), :opponent)
  claim game.rounds().sum(round => Entry.of(round).bonus else 0) == total_bonus(game.settled())
}

// Nobody learns anything from an open deal's line that the offers haven't told them.
pub proof fn an_open_line_gives_nothing_away(one: Round, another: Round) {
  require one.player == another.player
  require one.deal.stage == :haggling and another.deal.stage == :haggling
  require identical(one.deal.seller.offers, another.deal.seller.offers)
  require identical(one.deal.buyer.offers, another.deal.buyer.offers)
  claim Entry.of(one) == Entry.of(another)

  the_offers_tell_how_many_are_hidden(:seller, one.deal.seller)
  the_offers_tell_how_many_are_hidden(:seller, another.deal.seller)
  the_offers_tell_how_many_are_hidden(:buyer, one.deal.buyer)
  the_offers_tell_how_many_are_hidden(:buyer, another.deal.buyer)
}

// Whoever has the larger figure, or none for a tie.
pub fn leader(player: Int, opponent: Int) -> Party? {
  if player > opponent { :player } else if opponent > player { :opponent } else { none }
}
