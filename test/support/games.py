"""Games in market 2, played by pressing the page's own controls."""


def start_afresh(tab):
    tab.send("Storage.clearDataForOrigin", origin=f"http://127.0.0.1:{tab.port}", storageTypes="all")
    tab.visit("/?market=2")


def start_against(tab, rival):
    start_afresh(tab)
    tab.click(".rival", rival)


def start_between(tab, first, second):
    start_afresh(tab)
    tab.click("button", "Play a friend")
    tab.type("#first-name", first)
    tab.type("#second-name", second)
    tab.click("form button.primary")


def offer(tab, price, showing=None):
    if showing:
        tab.click(".hand.player button", showing)
    tab.type("#price", str(price))
    tab.click("#offer", str(price))


def walk_away(tab):
    tab.click(".leave:not([aria-disabled=true])")


def take_turn(tab, price, showing=None):
    tab.click("#uncover")
    offer(tab, price, showing)


def accept_turn(tab):
    tab.click("#uncover")
    tab.click("#accept")


def sell_first_rug(tab):
    """Plays two friends' first deal to a sale for 540, in which each shows a card."""
    take_turn(tab, 600)
    take_turn(tab, 430, "Matted wool")
    take_turn(tab, 540, "Braided ends")
    accept_turn(tab)


def sell_other_rugs(tab):
    """From the first deal's account to the last's, each seller asks 600, and the buyer accepts."""
    for _ in range(7):
        tab.click("#next")
        take_turn(tab, 600)
        accept_turn(tab)


def walk_away_from_other_rugs(tab):
    """The same against a rival, but with no more sales."""
    for _ in range(7):
        tab.click("#next")
        walk_away(tab)


def open_ledger(tab):
    tab.click("#next", "Open the ledger")
    tab.find(".ledger")
