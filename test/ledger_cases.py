#!/usr/bin/env python3
"""The ledger's first line, as it reads on tablets."""
import sys

sys.dont_write_bytecode = True
from support import games
from support.chromium import open_tab
from support.table import expect_line, read_table


def check_friends(tab, first, second, windows):
    games.start_between(tab, first, second)
    games.sell_first_rug(tab)
    games.sell_other_rugs(tab)
    games.open_ledger(tab)
    assert tab.texts("h1") == [f"{second} beat {first} by 1400"]
    for width, height in windows:
        tab.resize(width, height)
        figures = [
            ("Worth", "520"), ("Price", "540"), (f"{first} hid", "2"), (f"{second} hid", "2"),
            (f"{first}'s gain", "+80"), (f"{second}'s gain", "+40"), ("Bonus", "120"),
        ]
        expect_line(read_table(tab)[0][2:], figures, f"At {width} by {height}")


with open_tab() as tab:
    check_friends(tab, "Ana", "Ben", [(719, 1024), (768, 1024), (740, 360), (720, 1024)])
