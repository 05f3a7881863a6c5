// The ledger's lines, one for each deal, and the sentence that adds them up.
import fields
import extra/data_table { column }
import ../rules/ledger { Entry, total_bonus, total_gain }
import ../rules/round { Round }
import ./gain { Gain }
import ./weave { Design }
import ./words { Names }

data Line { number: Int, rug: Text, entry: Entry }

pub Line is fields.Fields

fn Line.of(market: Int, number: Int, round: Round, names: Names) -> Line {
  rug = "{names.role_in(round)} the {Design.of(market, number).title()}"
  Line { number, rug, entry: Entry.of(round) }
}

pub view LedgerTable(label: Str, market: Int, rounds: List<Round>, names: Names) {
  live lines = List.filled_by(rounds.size, i => Line.of(market, i + 1, rounds[i], names))
  live columns = [
    column("number", "Deal"),
    column("rug", "Rug"),
    column("entry.worth", "Worth", numeric: true),
    column("entry.price", "Price", numeric: true),
    column("entry.player_hidden", "{names.subject()} hid", numeric: true),
    column("entry.opponent_hidden", "{names.opponent()} hid", numeric: true),
    column("entry.player_gain", "{names.owner()} gain", numeric: true),
    column("entry.opponent_gain", "{names.opponent()}'s gain", numeric: true),
    column("entry.bonus", "Bonus", numeric: true),
  ]
  live table = data_table.table(@lines, line => "{line.number}", @columns)

  <div class="lines" class.named={names is :named(_)}>
    <data_table.Table table={@table} label={label}>
      view cell(line, field) {
        entry = line.entry
        match field {
          "rug" => <span>"{line.rug}"</span>
          "entry.player_gain" if entry.player_gain is some(gain) => <Gain amount={gain}/>
          "entry.opponent_gain" if entry.opponent_gain is some(gain) => <Gain amount={gain}/>
          "entry.worth" if entry.is_open() => <i>"hidden"</i>
          "entry.price" if entry.is_open() => <i>"not yet"</i>
          "entry.price" if entry.price is none => "no sale"
          "entry.player_gain" | "entry.opponent_gain" | "entry.bonus" if entry.is_open() => <i>
            "—"
          </i>
          else => "{@table.cell_text(line, field)}"
        }
      }
    </data_table.Table>
  </div>
}

pub view Totals(settled: List<Round>, names: Names) {
  "{names.owner()} "
  <Gain amount={total_gain(settled, :player)}/>
  " and {names.opponent()}'s "
  <Gain amount={total_gain(settled, :opponent)}/>
  " make up the {total_bonus(settled)} of bonus that {names.pair().pronoun} saved."
}
