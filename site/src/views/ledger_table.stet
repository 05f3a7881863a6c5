// The ledger's lines, one for each deal, and the sentence that adds them up.
import fields
import extra/data_table { column }
import ../rules/ledger { Entry, Outcome, total_bonus, total_gain }
import ../rules/round { Round }
import ./gain { Gain }
import ./weave { Design }
import ./words { Names }

data Line { number: Int, rug: Text, entry: Entry }

pub Line is fields.Fields

fn Line.of(market: Int, number: Int, round: Round, names: Names) -> Line {
  rug = "{names.role_in(round)} the {Design.of(market, number).title()}"
  Line { number, rug, entry: Entry.of(round) }
}

pub view LedgerTable(label: Str, market: Int, rounds: List<Round>, names: Names) {
  live lines = List.filled_by(rounds.size, i => Line.of(market, i + 1, rounds[i], names))
  live columns = [
    column("number", "Deal"),
    column("rug", "Rug"),
    column("entry.outcome.worth", "Worth", numeric: true),
    column("entry.outcome.price", "Price", numeric: true),
    column("entry.player_hidden", "{names.subject()} hid", numeric: true),
    column("entry.opponent_hidden", "{names.opponent()} hid", numeric: true),
    column("entry.outcome.player_gain", "{names.owner()} gain", numeric: true),
    column("entry.outcome.opponent_gain", "{names.opponent()}'s gain", numeric: true),
    column("entry.outcome.bonus", "Bonus", numeric: true),
  ]
  live table = data_table.table(@lines, line => "{line.number}", @columns)

  <div class="lines" class.named={names is :named(_)}>
    <data_table.Table table={@table} label={label}>
      view cell(line, field) {
        text = @table.cell_text(line, field)
        if field == "rug" {
          <span>{text}</span>
        } else if field.strip_prefix("entry.outcome.") is some(figure) {
          <OutcomeCell outcome={line.entry.outcome} figure={figure} text={text}/>
        } else {
          "{text}"
        }
      }
    </data_table.Table>
  </div>
}

// One figure of a deal's outcome, or the words that stand in for it while the deal is open.
view OutcomeCell(outcome: Outcome?, figure: Str, text: Str) {
  if outcome is some(known) {
    match figure {
      "player_gain" => <Gain amount={known.player_gain}/>
      "opponent_gain" => <Gain amount={known.opponent_gain}/>
      "price" if known.price is none => "no sale"
      else => "{text}"
    }
  } else {
    <i>{stand_in(figure)}</i>
  }
}

table stand_in(figure: Str) -> Str {
  "worth" => "hidden"
  "price" => "not yet"
  else    => "—"
}

pub view Totals(settled: List<Round>, names: Names) {
  "{names.owner()} "
  <Gain amount={total_gain(settled, :player)}/>
  " and {names.opponent()}'s "
  <Gain amount={total_gain(settled, :opponent)}/>
  " make up the {total_bonus(settled)} of bonus that {names.pair().pronoun} saved."
}
