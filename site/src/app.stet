import widgets/dialog
import ./invitation
import ./rules/cover { Cover }
import ./rules/saved { Saved }
import ./session
import ./views/deals_so_far { DealsSoFar, deals_dialog }
import ./views/friends_account { FriendsAccount }
import ./views/ledger_screen { FriendsLedger, RivalsLedger }
import ./views/rivals_deal { RivalsDeal }
import ./views/top_bar { TopBar }
import ./views/turn { FriendsTurn }
import ./views/welcome { Welcome }

// Nothing on any screen replaces a game whose ledger is unopened, unless the player has said yes.
claim before Saved.replace(_, seen, _) {
  seen.game is none or seen.is_ledger_open or dialog.confirm returned true
}

view Page() {
  // An invitation covers the saved game, but only replaces it once a rival or a friend is chosen.
  live shown = if invitation.market is none { session.current } else { none }
  live deals = deals_dialog(if session.is_ledger_open { none } else { @shown })
  live is_friends_turn = @shown is some(game) and Cover.of(game) is not none

  // A phone freezes a tab that's out of sight, so it may not have heard the game move on. On most
  // screens that does no harm, since the first move that's tried only brings the page up to date.
  // But a turn could show its hand to the wrong friend, and the deals so far have no move to try.
  task catch_up_on_waking {
    run while @is_friends_turn or @deals.is_open

    loop {
      await Window.wait_for(["visibilitychange", "pageshow"])
      session.catch_up()
    }
  }

  <TopBar game={@shown} deals={@deals} on.leave={session.leave()}/>
  if @deals.is_open and @shown is some(game) { <DealsSoFar game={game} on.close={@deals.close()}/> }

  // These are all the screens. The first that fits is drawn.
  match @shown {
    none => <Welcome
      has_game={session.current is not none}
      on.choose={session.start(value)}
      on.friends={session.start_between(value)}
    />
    some(game) if session.is_ledger_open and game.rival() is some(rival) => <RivalsLedger
      game={game}
      rival={rival}
      on.again={session.leave()}
    />
    some(game) if session.is_ledger_open => <FriendsLedger
      game={game}
      on.again={session.leave()}
      on.rematch={session.rematch(game)}
    />
    some(game) if game.current.temper is some(temper) => <RivalsDeal
      game={game}
      temper={temper}
      key={(game.market, game.deal_number())}
    />
    some(game) if Cover.of(game) is some(cover) => <FriendsTurn
      game={game}
      cover={cover}
      key={game}
    />
    some(game) => <FriendsAccount game={game} key={(game.market, game.deal_number())}/>
  }
  <dialog.ConfirmDialog/>
}
