#!/usr/bin/env python3
"""The ledger's first line, as it reads on tablets."""
import sys

sys.dont_write_bytecode = True
from support import games
from support.chromium import open_tab
from support.table import expect_line, expect_no_sideways_scrolling, read_table


def check_friends(tab, first, second, windows):
    games.start_between(tab, first, second)
    games.sell_first_rug(tab)
    games.sell_other_rugs(tab)
    games.open_ledger(tab)
    assert tab.texts("h1") == [f"{second} beat {first} by 1400"]
    for width, height in windows:
        tab.resize(width, height)
        figures = [
            ("Worth", "520"), ("Price", "540"), (f"{first} hid", "2"), (f"{second} hid", "2"),
            (f"{first}'s gain", "+80"), (f"{second}'s gain", "+40"), ("Bonus", "120"),
        ]
        expect_line(read_table(tab)[0][2:], figures, f"At {width} by {height}")
        expect_no_sideways_scrolling(tab, f"At {width} by {height}")


def check_soraya(tab):
    games.start_against(tab, "Soraya")
    games.offer(tab, 700)
    tab.click("#accept", "Accept 455")
    games.walk_away_from_other_rugs(tab)
    games.open_ledger(tab)
    for width in [769, 820, 900, 960, 1024]:
        tab.resize(width, 1180)
        figures = [("Your gain", "+5"), ("Soraya's gain", "+135"), ("Bonus", "140")]
        expect_line(read_table(tab)[0][6:], figures, f"At {width} wide")
        expect_no_sideways_scrolling(tab, f"At {width} wide")


with open_tab() as tab:
    check_friends(tab, "Ana", "Ben", [(719, 1024), (768, 1024), (740, 360), (720, 1024)])
    for names in [("Christopher", "Alexandra"), ("W" * 12, "M" * 12)]:
        check_friends(tab, *names, [(width, 1180) for width in [769, 800, 820, 844]])
    check_soraya(tab)
