// The game in progress, which is kept in the browser so that a reload loses nothing.
import storage
import widgets/dialog
import ./invitation
import ./rules/deal { Move }
import ./rules/friends { Friends }
import ./rules/game { Game, Market, market_count }
import ./rules/rival { Rival }
import ./rules/saved { Saved }

live saved = storage.slot("show-me-the-flaw", Saved(none))

pub live current: Game? = @saved.value.game

pub live is_ledger_open = @saved.value.is_ledger_open

// Only one game is kept, so this asks before it drops one whose ledger hasn't been opened. Returns
// false if the game was kept.
fn replace_game(next: Game?) -> Bool {
  seen = copy @saved.value
  if seen.is_protected() and not await agrees_to_leave(seen.game) { return false }

  @saved.change(it => it.replace(seen, next))
}

fn agrees_to_leave(seen: Game?) -> Bool {
  if seen is some(game) and game.is_over() {
    await dialog.confirm("Leave without opening the ledger?", accept: "Leave", decline: "Stay")
  } else {
    await dialog.confirm(
      "Give up the game that you're playing?",
      accept: "Give up",
      decline: "Keep playing",
    )
  }
}

pub action leave() {
  skip if running

  _ = await replace_game(none)
}

action begin(game: Game) {
  skip if running

  if await replace_game(copy game) {
    invitation.dismiss()
    Window.scroll("html", 0, 0)
  }
}

fn choose_market() -> Market { invitation.market else Random.below(market_count) }

pub fn start(rival: Rival) { begin(Game(choose_market(), rival)) }

pub fn start_between(friends: Friends) { begin(Game.between(choose_market(), friends)) }

pub fn rematch(finished: Game) {
  if finished.rematch(Random.below(market_count - 1)) is some(next) { begin(next) }
}

// A tab that has slept may have missed another's moves.
pub fn catch_up() { @saved.read_again() }

// A step counts only in the game that it was chosen in, so a second press can't move for a friend.
// If another tab has moved that game on, this one only catches up.
fn advance(seen: Game?, step: pure fn(edit Game)) { @saved.change(it => it.advance(seen, step)) }

pub fn play(seen: Game, move: Move) { advance(copy seen, game => game.play(move)) }

// Goes on from a deal that's over, to the next one or to the ledger.
pub fn go_on() {
  seen = copy @current
  if seen is some(game) and game.is_over() {
    @saved.change(it => it.open_ledger(seen))
  } else {
    advance(seen, game => game.next_deal())
  }

  Window.scroll("html", 0, 0)
}

const thinking_time = 1100ms

task answer {
  run while @current?.is_rivals_turn() else false
  restart on @current

  await sleep(thinking_time)
  advance(copy @current, game => game.let_rival_move())
}
