// For each rug, two bars that show what each side's face-down cards earned them.
import ../rules/ledger { Party, Tally }
import ../rules/round { Round }
import ./rug { Rug }
import ./weave { Design }
import ./words { Names, signed }

// The bars share this much height between them, and the margin leaves room for their figures.
const span = 110
const margin = 18

fn earned(round: Round, party: Party) -> Int { Tally.of([round], party).from_silence }

pub view SilenceChart(market: Int, rounds: List<Round>, names: Names) {
  amounts = rounds.flat_map(round => [earned(round, :player), earned(round, :opponent)])
  highest = max(amounts.max() else 0, 40)
  lowest = min(amounts.min() else 0, 0)
  zero = margin + highest * span / (highest - lowest)

  <ol class="silences">
    for i, round in rounds key i {
      by_player = earned(round, :player)
      by_opponent = earned(round, :opponent)
      said = "Silence earned {names.object()} {by_player}, and {names.opponent()} {by_opponent}."
      <li>
        <svg viewBox="0 0 100 {span + 2 * margin}" role="img" aria-label={said}>
          <path d="M0 {zero}H100"/>
          if round.deal.stage == :sold {
            <Bar class="player" x={31} zero={zero} amount={by_player} range={highest - lowest}/>
            <Bar class="opponent" x={69} zero={zero} amount={by_opponent} range={highest - lowest}/>
          } else {
            <text x="50" y={zero - 6}>"no sale"</text>
          }
        </svg>
        <Rug design={Design.of(market, i + 1)} known={round.known_cards()}/>
        <small>"{i + 1}"</small>
      </li>
    }
  </ol>
}

view Bar(x: Int, zero: Int, amount: Int, range: Int, ...g) {
  height = amount.abs() * span / range

  <g ...>
    <rect x={x - 13} y={if amount > 0 { zero - height } else { zero }} width="26" height={height}/>
    <text x={x} y={if amount < 0 { zero + height + 14 } else { zero - height - 5 }}>
      {signed(amount)}
    </text>
  </g>
}
