import test_tabs { css, wait }
import ../pages { open_deal }

test "the rival says what they're showing and asking" with test_tabs {
  tab = open_deal(:buyer)
  expect tab.texts(css("blockquote p")).is_empty()
  wait(2s)
  expect tab.texts(css("blockquote strong")) == ["Look: fine dye. Yours for 640."]
  expect tab.is_visible("Wariness 6/10")
}
