// The four parts of a gain: in a list for a lone player, or side by side for two friends.
import fields
import extra/data_table { column }
import ../rules/round { Round }
import ./gain { Gain }
import ./words { Names }

// A part has one label in the list, which speaks to the player, and another in the table.
data Part { in_list: Text, in_table: Text, player: Int, opponent: Int }

pub Part is fields.Fields

fn parts_of(round: Round, names: Names) -> List<Part> {
  (player, opponent) = (round.account(round.player), round.account(round.opponent()))
  [
    Part {
      in_list: "Your half of the bonus",
      in_table: "Half the bonus",
      player: player.half_bonus,
      opponent: opponent.half_bonus,
    },
    Part {
      in_list: "What you kept face down",
      in_table: "Own face-down cards",
      player: player.own_silence,
      opponent: opponent.own_silence,
    },
    Part {
      in_list: "What {names.opponent()} kept face down",
      in_table: "The other's face-down cards",
      player: player.their_silence,
      opponent: opponent.their_silence,
    },
    Part {
      in_list: "Haggling",
      in_table: "Haggling",
      player: player.haggling,
      opponent: opponent.haggling,
    },
  ]
}

pub view PartList(round: Round, names: Names) {
  <dl class="part-list">
    for part in parts_of(round, names) key part.in_list {
      <div><dt>{part.in_list}</dt><dd><Gain amount={part.player}/></dd></div>
    }
  </dl>
}

// Nothing here sorts or takes the focus, so one Tab still goes from the heading to the button.
pub view PartTable(round: Round, names: Names) {
  live columns = [
    column("in_table", "Gained from", sortable: false),
    column("player", names.subject(), sortable: false, numeric: true),
    column("opponent", names.opponent(), sortable: false, numeric: true),
  ]
  live table = data_table.table(parts_of(round, names), part => part.in_table, @columns)

  <div class="part-table">
    <data_table.Table table={@table} label="The parts of each gain" cards={false} tabindex="-1">
      view cell(part, field) {
        match field {
          "player" => <Gain amount={part.player}/>
          "opponent" => <Gain amount={part.opponent}/>
          else => "{part.in_table}"
        }
      }
    </data_table.Table>
  </div>
}
