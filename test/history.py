#!/usr/bin/env python3
"""Back and Forward. A real browser keeps a page that's been left, where a page test loads it anew."""
import sys

sys.dont_write_bytecode = True
from support import games
from support.chromium import open_tab


def go_to_another_site(tab):
    tab.visit("/icon.svg", host="localhost")


def go(tab, steps):
    """Moves through the tab's history, as Back and Forward do."""
    history = tab.send("Page.getNavigationHistory")
    entry = history["entries"][history["currentIndex"] + steps]
    tab.send("Page.navigateToHistoryEntry", entryId=entry["id"])
    tab.wait_until(f"location.href == {entry['url']!r} && document.readyState == 'complete'")


def leave_and_come_back(tab):
    tab.run("window.isKept = true")
    go_to_another_site(tab)
    go(tab, -1)
    assert tab.run("window.isKept"), "the page was loaded again, so this shows nothing"


def check_friends(tab):
    games.start_between(tab, "Ana", "Ben")
    games.take_turn(tab, 600)
    tab.click("#uncover", "I'm Ben")
    tab.find(".value")
    assert tab.texts(".value") == ["20", "140", "140"]
    leave_and_come_back(tab)
    assert tab.texts(".value") == [], f"Back shows Ben's cards, {tab.texts('.value')}"
    assert tab.texts("h1") == ["Pass to Ben"]
    tab.click("#uncover", "I'm Ben")
    tab.find("#accept", "Accept 600")


def check_rival(tab):
    games.start_against(tab, "Soraya")
    games.offer(tab, 700)
    tab.find("#accept", "Accept 455")
    turn = tab.texts("main")
    leave_and_come_back(tab)
    assert tab.texts("main") == turn


def reload(tab):
    tab.run("window.isLeft = true")
    tab.send("Page.reload")
    tab.wait_until("!window.isLeft && document.querySelector('main')")


def back_and_then_forward(tab):
    go(tab, -1)
    go(tab, 1)


def back_from_a_shared_link(tab):
    tab.visit("/?market=3")
    go(tab, -1)


def back_from_a_fragment(tab):
    tab.run("location.hash = 'rug'")
    tab.run("document.querySelector('#uncover')?.click()")
    tab.find(".face")
    go(tab, -1)


def back_from_under_a_dialog(tab):
    tab.click("button", "How to play")
    tab.find("dialog")
    leave_and_come_back(tab)
    tab.click("dialog button", "Got it")


WAYS_TO_RETURN = [
    reload, leave_and_come_back, back_and_then_forward, back_from_a_shared_link, back_from_a_fragment,
    back_from_under_a_dialog,
]


def check_every_way_to_return(tab):
    """Each brings the cover that the turn began with, before a card can be drawn on the screen."""
    tab.send("Page.enable")
    tab.send("Page.addScriptToEvaluateOnNewDocument", source="""
        addEventListener("pageshow", () => window.cardsOnReturn = document.querySelectorAll(".face").length)
    """)
    go_to_another_site(tab)
    games.start_between(tab, "Ana", "Ben")
    faults = []
    for name, price in [("Ana", 600), ("Ben", 430), ("Ana", 540)]:
        tab.find("#uncover", name)
        cover, saved = tab.texts("main"), tab.run("({...localStorage})")
        for come_back in WAYS_TO_RETURN:
            tab.click("#uncover")
            tab.find(".face")
            turn = tab.texts("main")
            come_back(tab)
            if tab.run("window.cardsOnReturn") or tab.texts("main") != cover:
                faults.append(f"{come_back.__name__} in {name}'s turn")
            else:
                tab.click("#uncover")
                tab.find(".face")
                assert tab.texts("main") == turn
            assert tab.run("({...localStorage})") == saved
            reload(tab)
        games.take_turn(tab, price)

    assert not faults, f"A hand is open after {faults}"


with open_tab() as tab:
    check_every_way_to_return(tab)
    check_rival(tab)
    check_friends(tab)
