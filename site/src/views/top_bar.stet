// The bar above every screen, with the game's progress and its score.
import icons { Icon }
import ../rules/game { Game, deals_in_game }
import ../rules/ledger { total_gain }
import ./deals_so_far { DealsSoFar }
import ./help { Help }
import ./gain { Gain }
import ./words { Names }

pub view TopBar(game: Game?, is_ledger_open: Bool, on.leave) {
  var is_help_open = false

  // While "Deals so far" is open, this is the game as the dialog last knew it.
  var looked_at: Game? = none

  live offers_deals = game is not none and not is_ledger_open
  live are_deals_open =
    @offers_deals and @looked_at is some(seen) and game is some(latest) and latest.continues(seen)

  // The dialog follows one game, and once that has gone, it stays closed.
  task follow_game {
    restart on game, is_ledger_open

    @looked_at = if @are_deals_open { game } else { none }
  }

  <header class="top-bar" class.crowded={@offers_deals}>
    if game is some(playing) {
      <span class="name">"Show Me " <em>"the Flaw"</em></span>
      <Progress game={playing}/>
    }
    <nav>
      if @offers_deals {
        <button class="ghost small" on.click={@looked_at = game}>"Deals so far"</button>
      }
      <button class="ghost small" on.click={@is_help_open = true}>
        <Icon name={icons.book_open}/>
        "How to play"
      </button>
      if game is not none {
        <button class="ghost small" on.click={on.leave()}>"New game"</button>
      }
    </nav>
  </header>
  if @is_help_open { <Help on.close={@is_help_open = false}/> }
  if @are_deals_open and game is some(playing) {
    <DealsSoFar game={playing} on.close={@looked_at = none}/>
  }
}

view Progress(game: Game) {
  settled = game.settled()
  names = Names.of(game)

  <div class="progress" class.named={names is :named(_)}>
    <span class="count">"Deal {game.deal_number()} of {deals_in_game}"</span>
    <span class="pips" aria-hidden="true">
      for index in 0..deals_in_game {
        <i class.done={index < settled.size} class.now={index + 1 == game.deal_number()}></i>
      }
    </span>
    <span class="score">"{names.subject()} " <Gain amount={total_gain(settled, :player)}/></span>
    <span class="score">
      "{names.opponent()} " <Gain amount={total_gain(settled, :opponent)}/>
    </span>
  </div>
}
