// The ledger's lines, one for each deal, and the sentence that adds them up.
import fields
import extra/data_table { column }
import ../rules/ledger { Entry, total_bonus, total_gain }
import ../rules/round { Round }
import ./gain { Gain }
import ./weave { Design }
import ./words { Names }

data Line { number: Int, rug: Text, entry: Entry }

pub Line is fields.Fields

fn Line.of(market: Int, number: Int, round: Round, names: Names) -> Line {
  role: Text = if names.are_shared() {
    "{names.at(round, :seller)} selling"
  } else if round.player == :seller {
    "Selling"
  } else {
    "Buying"
  }

  Line { number, rug: "{role} the {Design.of(market, number).title()}", entry: Entry.of(round) }
}

pub view LedgerTable(label: Str, market: Int, rounds: List<Round>, names: Names) {
  live lines = List.filled_by(rounds.size, i => Line.of(market, i + 1, rounds[i], names))
  live columns = [
    column("number", "Deal"),
    column("rug", "Rug"),
    column("entry.worth", "Worth", numeric: true),
    column("entry.price", "Price", numeric: true),
    column("entry.own_hidden", "{names.subject()} hid", numeric: true),
    column("entry.their_hidden", "{names.rival} hid", numeric: true),
    column("entry.own_gain", "{names.owner()} gain", numeric: true),
    column("entry.their_gain", "{names.rival}'s gain", numeric: true),
    column("entry.bonus", "Bonus", numeric: true),
  ]
  live table = data_table.table(@lines, line => "{line.number}", @columns)

  <div class="lines" class.named={names.are_shared()}>
    <data_table.Table table={@table} label={label}>
      view cell(line, field) {
        entry = line.entry
        match field {
          "rug" => <span>"{line.rug}"</span>
          "entry.own_gain" if entry.own_gain is some(gain) => <Gain amount={gain}/>
          "entry.their_gain" if entry.their_gain is some(gain) => <Gain amount={gain}/>
          "entry.worth" if entry.is_open() => <i>"hidden"</i>
          "entry.price" if entry.is_open() => <i>"not yet"</i>
          "entry.price" if entry.price is none => "no sale"
          "entry.own_gain" | "entry.their_gain" | "entry.bonus" if entry.is_open() => <i>"—"</i>
          else => "{@table.cell_text(line, field)}"
        }
      }
    </data_table.Table>
  </div>
}

pub view Totals(settled: List<Round>, names: Names) {
  savers = if names.are_shared() { "they" } else { "you" }

  "{names.owner()} "
  <Gain amount={total_gain(settled, :player)}/>
  " and {names.rival}'s "
  <Gain amount={total_gain(settled, :rival)}/>
  " make up the {total_bonus(settled)} of bonus that {savers} saved."
}
