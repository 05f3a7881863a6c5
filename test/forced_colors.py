#!/usr/bin/env python3
"""Both charts in a high-contrast theme, which a page test can't turn on."""
import sys

sys.dont_write_bytecode = True
from support import games
from support.chromium import open_tab
from support.pixels import colors, contrasts, force_colors

# All the words of each chart. The rugs are only pictures.
LADDER = ".ladder text, .sheet figcaption"
SILENCES = ".silences li > svg:first-child text, .silences small, .question > p > *, .note"

faults = []


def check_contrast(tab, where, selector, including):
    found = contrasts(tab, selector)
    assert set(including) <= {words for words, _ in found}, f"{where} has only {found}"
    faint = {words or "the line": round(ratio, 2) for words, ratio in found if ratio < 4.5}
    if faint:
        faults.append(f"{where}, these are too faint: {faint}")


def check_ladder(tab, where, including):
    check_contrast(tab, where, LADDER, including)
    check_contrast(tab, where, ".guess path, .worth path", [])


def check_silences(tab, where, including):
    check_contrast(tab, where, SILENCES, including)
    keys = colors(tab, ".question > p")
    bars = [set(colors(tab, f".silences .{party} rect")) for party in ["player", "opponent"]]
    if keys[0] == keys[1] or bars != [{key} for key in keys]:
        faults.append(f"{where}, the keys are {keys}, and the bars {bars}")


def check_friends(tab, theme):
    games.start_between(tab, "Ana", "Ben")
    games.take_turn(tab, 600)
    tab.click("#uncover")
    check_ladder(tab, f"{theme} in Ben's turn", ["your guess", "160", "400"])
    games.offer(tab, 430, "Matted wool")
    games.take_turn(tab, 540, "Braided ends")
    games.accept_turn(tab)
    check_ladder(tab, f"{theme} in the account", ["true worth", "120", "500", "Matted wool"])
    games.sell_other_rugs(tab)
    games.open_ledger(tab)
    check_silences(tab, f"{theme} in the ledger", ["+40", "+80", "−360", "0"])


def check_rival(tab, theme):
    """This has what the friends' game lacks: offers over the band of possible worths, and no sale."""
    games.start_against(tab, "Soraya")
    games.offer(tab, 700)
    tab.find("#accept")
    check_ladder(tab, f"{theme} against Soraya", ["your guess", "140", "455", "silence"])
    tab.click("#accept")
    check_ladder(tab, f"{theme} in Soraya's account", ["true worth"])
    games.walk_away_from_other_rugs(tab)
    games.open_ledger(tab)
    check_silences(tab, f"{theme} in Soraya's ledger", ["no sale"])


with open_tab() as tab:
    for scheme in ["dark", "light"]:
        force_colors(tab, scheme, 390)
        check_friends(tab, scheme.title())
        check_rival(tab, scheme.title())

assert not faults, "\n".join(faults)
