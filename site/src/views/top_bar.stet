// The bar above every screen, with the game's progress and its score.
import icons { Icon }
import ../rules/game { Game, deals_in_game }
import ../rules/ledger { total_gain }
import ./deals_so_far { deals_dialog }
import ./help { Help }
import ./gain { Gain }
import ./words { Names }

pub view TopBar(game: Game?, deals: deals_dialog, on.leave) {
  var is_help_open = false

  <header class="top-bar" class.crowded={deals.can_open}>
    if game is some(playing) {
      <span class="name">"Show Me " <em>"the Flaw"</em></span>
      <Progress game={playing}/>
    }
    <nav>
      if deals.can_open {
        <button class="ghost small" on.click={deals.open()}>"Deals so far"</button>
      }
      <button class="ghost small" on.click={@is_help_open = true}>
        <Icon name={icons.book_open}/>
        "How to play"
      </button>
      if game is not none {
        <button class="ghost small" on.click={on.leave()}>"New game"</button>
      }
    </nav>
  </header>
  if @is_help_open { <Help on.close={@is_help_open = false}/> }
}

view Progress(game: Game) {
  settled = game.settled()
  names = Names.of(game)

  <div class="progress" class.named={names is :named(_)}>
    <span class="count">"Deal {game.deal_number()} of {deals_in_game}"</span>
    <span class="pips" aria-hidden="true">
      for index in 0..deals_in_game {
        <i class.done={index < settled.size} class.now={index + 1 == game.deal_number()}></i>
      }
    </span>
    <span class="score">"{names.subject()} " <Gain amount={total_gain(settled, :player)}/></span>
    <span class="score">
      "{names.opponent()} " <Gain amount={total_gain(settled, :opponent)}/>
    </span>
  </div>
}
