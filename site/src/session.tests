import json
import test_tabs { BrowserTab, open_blank_tab }
import ./pages { controls_in, saved_game, storage_key }
import ./rules/samples { eight_rounds, offer, round_after, sample_rounds }

with test_tabs

fn open_at(address: Str, text: Str?) -> BrowserTab {
  tab = open_blank_tab()
  tab.store(:local, storage_key, text)
  tab.visit(address)
  tab
}

fn stored_game(tab: BrowserTab) -> Game? {
  json.decode<Saved>(try tab.stored(:local, storage_key)).game
}

fn controls_at(address: Str, text: Str?) -> List<Text> {
  tab = open_at(address, text)
  controls = controls_in(tab)
  tab.close()
  expect controls.size >= 3
  controls
}

test "no one press, on any screen, loses a game in progress" {
  set_time_limit(120s)
  address = each("/", "/?market=0", "/?market=4242")
  moves = [offer(700), :walk_away][..each(0..=2)]
  text = saved_game(sample_rounds(), round_after(:buyer, moves))
  for control in controls_at(address, text) {
    tab = open_at(address, text)
    tab.press_in(control, "enter")
    expect stored_game(tab) is some(game) and game.earlier.starts_with(sample_rounds())
    tab.close()
  }
}
