import test_tabs { css, open_tab }

with test_tabs

test "a game is still there after a reload" {
  tab = open_tab("/")
  tab.click("Play")
  cards = tab.texts(css(".yours .title"))
  tab.reload()
  expect cards.size == 3 and tab.texts(css(".yours .title")) == cards
}
