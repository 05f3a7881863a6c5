// The screen for a deal against a rival. It stays when the deal ends, and its cards turn over.
import ../rules/game { Game }
import ../rules/rival { Temper }
import ../session
import ./settlement { RivalsSettlement }
import ./speaker { Speaker }
import ./stall { OwnStall }
import ./words { Names }

pub view RivalsDeal(game: Game, temper: Temper) {
  live round = game.current
  live names = Names.of(game)

  <OwnStall game={game} round={@round} names={@names}>
    view opponent() { <Speaker round={@round} temper={temper}/> }
    view settlement() {
      <RivalsSettlement
        round={@round}
        names={@names}
        is_last={game.is_over()}
        on.next={session.go_on()}
      />
    }
  </OwnStall>
}
