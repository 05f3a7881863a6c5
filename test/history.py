#!/usr/bin/env python3
"""Back and Forward. A real browser keeps a page that's been left, where a page test loads it anew."""
import sys

sys.dont_write_bytecode = True
from support import games
from support.chromium import open_tab


def go_to_another_site(tab):
    tab.visit("/icon.svg", host="localhost")


def go(tab, steps):
    """Moves through the tab's history, as Back and Forward do."""
    history = tab.send("Page.getNavigationHistory")
    entry = history["entries"][history["currentIndex"] + steps]
    tab.send("Page.navigateToHistoryEntry", entryId=entry["id"])
    tab.wait_until(f"location.href == {entry['url']!r} && document.readyState == 'complete'")


def leave_and_come_back(tab):
    tab.run("window.isKept = true")
    go_to_another_site(tab)
    go(tab, -1)
    assert tab.run("window.isKept"), "the page was loaded again, so this shows nothing"


def check_friends(tab):
    games.start_between(tab, "Ana", "Ben")
    games.take_turn(tab, 600)
    tab.click("#uncover", "I'm Ben")
    tab.find(".value")
    assert tab.texts(".value") == ["20", "140", "140"]
    leave_and_come_back(tab)
    assert tab.texts(".value") == [], f"Back shows Ben's cards, {tab.texts('.value')}"
    assert tab.texts("h1") == ["Pass to Ben"]
    tab.click("#uncover", "I'm Ben")
    tab.find("#accept", "Accept 600")


def check_rival(tab):
    games.start_against(tab, "Soraya")
    games.offer(tab, 700)
    tab.find("#accept", "Accept 455")
    turn = tab.texts("main")
    leave_and_come_back(tab)
    assert tab.texts("main") == turn


with open_tab() as tab:
    check_rival(tab)
    check_friends(tab)
