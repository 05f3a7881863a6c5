// The ledger's lines, one for each deal, and the sentence that adds them up.
import fields
import extra/data_table { Column, column }
import ../rules/ledger { Entry, Outcome, total_bonus, total_gain }
import ../rules/round { Round }
import ./gain { Gain }
import ./weave { Design }
import ./words { Names }

data Line { number: Int, rug: Text, entry: Entry }

pub Line is fields.Fields

fn Line.of(market: Int, number: Int, round: Round, names: Names) -> Line {
  rug = "{names.role_in(round)} the {Design.of(market, number).title()}"
  Line { number, rug, entry: Entry.of(round) }
}

// The style sheet picks the columns by these classes.
fn columns_for(names: Names) -> List<Column> {
  [
    column("number", "Deal", cell_class: "deal-number"),
    column("rug", "Rug", cell_class: "rug-name"),
    figure("entry.outcome.worth", "Worth"),
    figure("entry.outcome.price", "Price"),
    partys_figure("entry.player_hidden", "{names.subject()} hid"),
    partys_figure("entry.opponent_hidden", "{names.opponent()} hid"),
    partys_figure("entry.outcome.player_gain", "{names.owner()} gain"),
    partys_figure("entry.outcome.opponent_gain", "{names.opponent()}'s gain"),
    figure("entry.outcome.bonus", "Bonus"),
  ]
}

fn figure(field: Str, label: Str) -> Column {
  column(field, label, numeric: true, cell_class: "figure")
}

fn partys_figure(field: Str, label: Str) -> Column {
  column(field, label, numeric: true, cell_class: "figure of-party")
}

pub view LedgerTable(
  label: Str,
  market: Int,
  rounds: List<Round>,
  names: Names,
  is_in_dialog: Bool = false,
) {
  live lines = List.filled_by(rounds.size, i => Line.of(market, i + 1, rounds[i], names))
  live columns = columns_for(names)
  live table = data_table.table(@lines, line => "{line.number}", @columns)

  <div class="lines" class.named={names is :named(_)} class.in-dialog={is_in_dialog}>
    <data_table.Table table={@table} label={label}>
      // A heading doesn't get its column's class by itself.
      view header(index, heading) {
        <data_table.Header
          table={@table}
          index={index}
          column={heading}
          class={heading.cell_class}
        />
      }
      view cell(line, field) {
        text = @table.cell_text(line, field)
        if field == "rug" {
          <span class="clipped">{text}</span>
        } else if field.strip_prefix("entry.outcome.") is some(name) {
          <OutcomeCell outcome={line.entry.outcome} name={name} text={text}/>
        } else {
          "{text}"
        }
      }
    </data_table.Table>
  </div>
}

// One figure of a deal's outcome, or the words that stand in for it while the deal is open.
view OutcomeCell(outcome: Outcome?, name: Str, text: Str) {
  if outcome is some(known) {
    match name {
      "player_gain" => <Gain amount={known.player_gain}/>
      "opponent_gain" => <Gain amount={known.opponent_gain}/>
      "price" if known.price is none => "no sale"
      else => "{text}"
    }
  } else {
    <i class="stand-in">{stand_in(name)}</i>
  }
}

table stand_in(name: Str) -> Str {
  "worth" => "hidden"
  "price" => "not yet"
  else    => "—"
}

pub view Totals(settled: List<Round>, names: Names) {
  "{names.owner()} "
  <Gain amount={total_gain(settled, :player)}/>
  " and {names.opponent()}'s "
  <Gain amount={total_gain(settled, :opponent)}/>
  " make up the {total_bonus(settled)} of bonus that {names.pair().pronoun} saved."
}
