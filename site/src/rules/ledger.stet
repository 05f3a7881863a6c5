// The ledger, which adds up what each side gained and what keeping quiet was worth to them.
import ./cards { Side }
import ./round { Round }

pub type Party = player | rival

pub fn Party.side_in(self, round: Round) -> Side {
  if self == :player { round.player } else { round.rival() }
}

pub data Tally { gain: Int, face_down: Int, from_silence: Int }

pub fn Tally.of(rounds: [Round], party: Party) -> Tally {
  Tally {
    gain: total_gain(rounds, party),
    face_down: rounds.sum(round => round.deal.trader(party.side_in(round)).face_down().size),
    from_silence: rounds.sum(round => round.account(party.side_in(round)).own_silence),
  }
}

pub fn total_gain(rounds: [Round], party: Party) -> Int {
  rounds.sum(round => round.deal.gain(party.side_in(round)))
}

pub fn total_bonus(rounds: [Round]) -> Int { rounds.sum(round => round.deal.bonus()) }

pub proof fn the_ledger_balances(rounds: [Round]) {
  require rounds.all(round => round.deal.is_over())
  claim total_gain(rounds, :player) + total_gain(rounds, :rival) == total_bonus(rounds)
}

// Whoever has the larger figure, or none for a tie.
pub fn leader(player: Int, rival: Int) -> Party? {
  if player > rival { :player } else if rival > player { :rival } else { none }
}
