import test_tabs { css, open_tab, role, wait }
import ../pages { give_names, make_offer, open_friends, open_market_two, saved_text }

with test_tabs

test "names that won't do start nothing, and the page says why" {
  (first, second, field, why) = each(
    (" Ana ", "Ana", "#second-name", "The two names must be different."),
    ("   ", "Ben", "#first-name", "The first name is missing. It needs 1 to 12 characters."),
    ("Ana", "", "#second-name", "The second name is missing. It needs 1 to 12 characters."),
    (
      "Bartholomewww",
      "Ben",
      "#first-name",
      "The first name is too long. It can have 12 characters at most.",
    ),
  )
  tab = open_friends(first, second)
  expect tab.texts(css(".names .problem")) == ["{why}"] and tab.is_focused(css(field))
  expect saved_text(tab) is none

  tab.type(css(field), " Cy ")
  expect not tab.is_visible(why)
  tab.click("Start")
  expect tab.texts(css(".score")).has("Cy 0")
}

test "names are shown just as they were typed" {
  tab = open_friends("<b>Zoë</b>", "WWWWWWWWWWWW")
  expect tab.is_focused(role(:heading, "Pass to <b>Zoë</b>"))
  tab.reload()
  expect tab.texts(css(".score")) == ["<b>Zoë</b> 0", "WWWWWWWWWWWW 0"]
}

test "friends can start without a link, or think better of it" {
  tab = open_tab("/")
  tab.click("Play a friend")
  tab.click("Cancel")
  expect saved_text(tab) is none and tab.count(css("form")) == 0
  give_names(tab, "Ana", "Ben")
  expect tab.is_visible("Pass to Ana")
}

test "playing a friend asks before it replaces a game against a rival" {
  tab = open_market_two(1)
  make_offer(tab, 700)
  wait(2s)
  expect tab.is_visible("Look: matted wool. I'll give 455.")
  saved = saved_text(tab)

  tab.visit("/?market=2")
  give_names(tab, "Ana", "Ben")
  expect tab.is_visible("Give up the game that you're playing?")
  tab.click("Keep playing")
  expect saved_text(tab) == saved

  give_names(tab, "Ana", "Ben")
  tab.click("Give up")
  expect tab.is_focused(role(:heading, "Pass to Ana")) and not tab.address().contains("market")
  tab.click("I'm Ana")
  expect tab.texts(css(".title")) == ["Bleeding dye", "Braided ends", "Factory copy"]
}

test "a game between friends is protected by the same question" {
  tab = open_friends()
  tab.click("New game")
  tab.click("Keep playing")
  expect tab.is_visible("Pass to Ana")
  tab.visit("/?market=5")
  tab.click(css("#tobias"))
  tab.click("Give up")
  expect tab.texts(css(".score")) == ["You 0", "Tobias 0"]
}
