#!/usr/bin/env python3
"""Both charts in a high-contrast theme, which a page test can't turn on."""
import sys

sys.dont_write_bytecode = True
from support import games
from support.chromium import open_tab
from support.pixels import colors, contrasts, force_colors

faults = []


def check_contrast(tab, where, selector, including):
    found = contrasts(tab, selector)
    assert set(including) <= {words for words, _ in found}, f"{where} has only {found}"
    faint = {words or "the line": round(ratio, 2) for words, ratio in found if ratio < 4.5}
    if faint:
        faults.append(f"{where}, these are too faint: {faint}")


def check_keys(tab, where):
    keys = colors(tab, ".question > p")
    bars = [set(colors(tab, f".silences .{side} rect")) for side in ["yours", "theirs"]]
    if keys[0] == keys[1] or bars != [{key} for key in keys]:
        faults.append(f"{where}, the keys are {keys}, and the bars {bars}")


def check_friends(tab, theme):
    games.start_between(tab, "Ana", "Ben")
    games.take_turn(tab, 600)
    tab.click("#uncover")
    check_contrast(tab, f"{theme} in Ben's turn", ".guess text, .current text", ["your guess", "160"])
    games.offer(tab, 430, "Matted wool")
    games.take_turn(tab, 540, "Braided ends")
    games.accept_turn(tab)
    check_contrast(tab, f"{theme} in the account", ".worth *, .current text, .tick", ["true worth", "120", "500", ""])
    games.sell_other_rugs(tab)
    games.open_ledger(tab)
    check_contrast(tab, f"{theme} in the ledger", ".silences li:first-child > svg:first-child text", ["+40", "+80"])
    check_keys(tab, f"{theme} in the ledger")


with open_tab() as tab:
    for scheme in ["dark", "light"]:
        force_colors(tab, scheme, 390)
        check_friends(tab, scheme.title())

assert not faults, "\n".join(faults)
