// Opens the page in the middle of a game whose cards are known.
import json
import test_tabs { BrowserTab, open_tab }
import ./rules/cards { Side }
import ./rules/deal { Move }
import ./rules/round { Round }
import ./rules/samples { round_after }

pub const storage_key = "show-me-the-flaw"

pub fn saved_game(earlier: List<Round>, current: Round) -> Text {
  json.fill(`{"game": {"market": 0, "earlier": ?, "current": ?}}`, earlier, current)
}

pub fn open_saved(text: Str) -> BrowserTab {
  tab = open_tab("/")
  tab.store(:local, storage_key, text)
  tab.reload()
  tab
}

// The sample deal, against Soraya, after these moves. The player first buys in the second deal, so
// a buyer has walked away from one already.
pub fn open_deal(player: Side, moves: [Move] = []) -> BrowserTab {
  earlier: List<Round> = if player == :seller { [] } else { [round_after(:seller, [:walk_away])] }
  open_saved(saved_game(earlier, round_after(player, moves)))
}
