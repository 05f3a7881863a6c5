// The four parts of each friend's gain, side by side.
import fields
import extra/data_table { column }
import ../rules/round { Round }
import ./gain { Gain }
import ./words { Names }

data Part { cause: Text, first: Int, second: Int }

pub Part is fields.Fields

fn parts_of(round: Round) -> List<Part> {
  (first, second) = (round.account(round.player), round.account(round.rival()))
  [
    Part { cause: "Half the bonus", first: first.half_bonus, second: second.half_bonus },
    Part { cause: "Own face-down cards", first: first.own_silence, second: second.own_silence },
    Part {
      cause: "The other's face-down cards",
      first: first.their_silence,
      second: second.their_silence,
    },
    Part { cause: "Haggling", first: first.haggling, second: second.haggling },
  ]
}

// Nothing here sorts or takes the focus, so one Tab still goes from the heading to the button.
pub view CausesTable(round: Round, names: Names) {
  live columns = [
    column("cause", "Gained from", sortable: false),
    column("first", names.subject(), sortable: false, numeric: true),
    column("second", names.rival, sortable: false, numeric: true),
  ]
  live table = data_table.table(parts_of(round), part => part.cause, @columns)

  <div class="parts">
    <data_table.Table table={@table} label="The parts of each gain" cards={false} tabindex="-1">
      view cell(part, field) {
        match field {
          "first" => <Gain amount={part.first}/>
          "second" => <Gain amount={part.second}/>
          else => "{part.cause}"
        }
      }
    </data_table.Table>
  </div>
}
