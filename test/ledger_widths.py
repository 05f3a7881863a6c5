#!/usr/bin/env python3
"""Whoever plays, every figure in the table has its label, and needs no sideways scrolling.

Pass a number to try widths that far apart, such as 1 for all of them.
"""
import sys

sys.dont_write_bytecode = True
from support import games
from support.chromium import open_tab
from support.table import expect_line, expect_no_sideways_scrolling, read_table

# Emoji that are joined count as one character, and no line can break inside one. This name is wider
# than any window, so it's the one thing that may be cut off.
FLOCK = "\u200d".join("🐑" * 100)

# A rival, or two friends.
LINEUPS = [
    "Tobias", "Soraya", "Ilyas", ("Ana", "Ben"), ("Christopher", "Alexandra"), ("W" * 12, "M" * 12),
    ("🧶" * 12, "‱" * 12), ("A" + "\u2003" * 10 + "B", "عبد الرحمن"),
    ("\u200d".join("🧶" * 3) * 12, FLOCK),
]

# The two ends, and both sides of each width at which the table changes.
EDGES = [320, 768, 769, 1024, 1025, 1600]


def play_all_but_the_last_deal(tab, lineup):
    """The first deal has the longest gains, and the rest have no sale."""
    if isinstance(lineup, str):
        games.start_against(tab, lineup)
        games.offer(tab, 50)
    else:
        games.start_between(tab, *lineup)
        games.take_turn(tab, 1200)
        games.accept_turn(tab)

    for _ in range(6):
        tab.click("#next")
        walk_away(tab, lineup)
    tab.click("#next")
    tab.find("#uncover, #accept")  # A rival opens the last deal.


def walk_away(tab, lineup):
    if not isinstance(lineup, str):
        tab.click("#uncover")
    games.walk_away(tab)


def check_table(tab, widths, where):
    tab.find(".lines td")
    headings = [text.replace(FLOCK, "") for text in tab.texts(".lines th")]
    cells = [text.replace(FLOCK, "") for text in tab.texts(".lines td")]
    assert len(headings) == 9 and len(cells) == 72
    for has_touch in [False, True]:
        tab.send("Emulation.setTouchEmulationEnabled", enabled=has_touch)
        for width in widths:
            tab.resize(width, 900)
            at = f"{where}, at {width} wide{' with touch' if has_touch else ''}"
            lines = read_table(tab)
            for i in range(8):
                expect_line(lines[i], zip(headings, cells[9 * i:9 * i + 9]), at)
            expect_no_sideways_scrolling(tab, at)


def check_game(tab, lineup, widths):
    play_all_but_the_last_deal(tab, lineup)
    tab.click("button", "Deals so far")
    check_table(tab, widths, f"In the deals so far with {lineup}")
    tab.click(".deals button", "Close")
    walk_away(tab, lineup)
    games.open_ledger(tab)
    check_table(tab, widths, f"In the ledger with {lineup}")


if __name__ == "__main__":
    step = int(sys.argv[1]) if sys.argv[1:] else 320
    with open_tab() as tab:
        for i, lineup in enumerate(LINEUPS):
            # Each game tries different widths.
            first = 320 + step * i // len(LINEUPS)
            check_game(tab, lineup, sorted({*EDGES, *range(first, 1601, step)}))
