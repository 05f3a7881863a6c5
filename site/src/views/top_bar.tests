import test_tabs { css, open_tab }
import ../pages { open_saved, saved_game }
import ../rules/samples { offer, round_after, sample_rounds }

with test_tabs

test "the score counts the deals that are settled" {
  tab = open_saved(saved_game(sample_rounds(), round_after(:buyer, [offer(700)])))
  expect tab.texts(css(".score")) == ["You +15", "Soraya +285"] and tab.is_visible("Deal 4 of 8")
}

test "the rules open and close" {
  tab = open_tab("/")
  tab.click("How to play")
  expect tab.is_visible("Silence is heard.") and tab.is_visible("Playing a friend.")
  expect tab.has_text(css(".help"), "“Deals so far”, in the top bar")
  tab.click("Got it")
  expect not tab.is_visible("Silence is heard.")
}
