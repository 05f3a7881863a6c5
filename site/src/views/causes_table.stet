// The four parts of each friend's gain, side by side.
import fields
import extra/data_table { column }
import ../rules/round { Round }
import ./gain { Gain }
import ./words { Names }

data Part { cause: Text, player: Int, opponent: Int }

pub Part is fields.Fields

fn parts_of(round: Round) -> List<Part> {
  (player, opponent) = (round.account(round.player), round.account(round.opponent()))
  [
    Part { cause: "Half the bonus", player: player.half_bonus, opponent: opponent.half_bonus },
    Part {
      cause: "Own face-down cards",
      player: player.own_silence,
      opponent: opponent.own_silence,
    },
    Part {
      cause: "The other's face-down cards",
      player: player.their_silence,
      opponent: opponent.their_silence,
    },
    Part { cause: "Haggling", player: player.haggling, opponent: opponent.haggling },
  ]
}

// Nothing here sorts or takes the focus, so one Tab still goes from the heading to the button.
pub view CausesTable(round: Round, names: Names) {
  live columns = [
    column("cause", "Gained from", sortable: false),
    column("player", names.subject(), sortable: false, numeric: true),
    column("opponent", names.opponent, sortable: false, numeric: true),
  ]
  live table = data_table.table(parts_of(round), part => part.cause, @columns)

  <div class="parts">
    <data_table.Table table={@table} label="The parts of each gain" cards={false} tabindex="-1">
      view cell(part, field) {
        match field {
          "player" => <Gain amount={part.player}/>
          "opponent" => <Gain amount={part.opponent}/>
          else => "{part.cause}"
        }
      }
    </data_table.Table>
  </div>
}
