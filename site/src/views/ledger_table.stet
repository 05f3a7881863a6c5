// The ledger's lines, one for each deal, and the sentence that adds them up.
import fields
import extra/data_table { column }
import ../rules/ledger { Tally, total_bonus, total_gain }
import ../rules/round { Round }
import ./gain { Gain }
import ./weave { Design }
import ./words { Names }

data Line {
  number: Int,
  rug: Text,
  worth: Int,
  price: Int?,
  own_hidden: Int,
  their_hidden: Int,
  own_gain: Int,
  their_gain: Int,
  bonus: Int,
}

pub Line is fields.Fields

fn Line.of(market: Int, number: Int, round: Round, names: Names) -> Line {
  (own, theirs) = (Tally.of([round], :player), Tally.of([round], :rival))
  role: Text = if names.are_shared() {
    "{names.at(round, :seller)} selling"
  } else if round.player == :seller {
    "Selling"
  } else {
    "Buying"
  }

  Line {
    number,
    rug: "{role} the {Design.of(market, number).title()}",
    worth: round.deal.worth(),
    price: if round.deal.stage == :sold { round.deal.price() } else { none },
    own_hidden: own.face_down,
    their_hidden: theirs.face_down,
    own_gain: own.gain,
    their_gain: theirs.gain,
    bonus: round.deal.bonus(),
  }
}

pub view LedgerTable(label: Str, market: Int, rounds: List<Round>, names: Names) {
  live lines = List.filled_by(rounds.size, i => Line.of(market, i + 1, rounds[i], names))
  live columns = [
    column("number", "Deal"),
    column("rug", "Rug"),
    column("worth", "Worth", numeric: true),
    column("price", "Price", numeric: true),
    column("own_hidden", "{names.subject()} hid", numeric: true),
    column("their_hidden", "{names.rival} hid", numeric: true),
    column("own_gain", "{names.owner()} gain", numeric: true),
    column("their_gain", "{names.rival}'s gain", numeric: true),
    column("bonus", "Bonus", numeric: true),
  ]
  live table = data_table.table(@lines, line => "{line.number}", @columns)

  <div class="lines" class.named={names.are_shared()}>
    <data_table.Table table={@table} label={label}>
      view cell(line, field) {
        match field {
          "own_gain" => <Gain amount={line.own_gain}/>
          "their_gain" => <Gain amount={line.their_gain}/>
          "price" if line.price is none => "no sale"
          else => "{@table.cell_text(line, field)}"
        }
      }
    </data_table.Table>
  </div>
}

pub view Totals(settled: List<Round>, names: Names) {
  savers = if names.are_shared() { "they" } else { "you" }

  "{names.owner()} "
  <Gain amount={total_gain(settled, :player)}/>
  " and {names.rival}'s "
  <Gain amount={total_gain(settled, :rival)}/>
  " make up the {total_bonus(settled)} of bonus that {savers} saved."
}
