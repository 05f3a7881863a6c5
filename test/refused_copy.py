#!/usr/bin/env python3
"""Sharing in a browser that refuses to copy, which a page test can't arrange."""
import sys

sys.dont_write_bytecode = True
from support import games
from support.chromium import open_tab

with open_tab() as tab:
    games.start_between(tab, "Ana", "Ben")
    for _ in range(8):
        tab.click("#uncover")
        games.walk_away(tab)
        tab.click("#next")

    tab.send("Browser.setPermission", permission={"name": "clipboard-write"}, setting="denied")
    tab.click("button", "Share these rugs")
    tab.find(".ledger [role=status]", "Send them")
    assert tab.texts(".ledger header [role=status]") == [f"Send them http://127.0.0.1:{tab.port}/?market=2"]
