// The screen that two friends read together once a deal is over. It uses names, and never "you".
import ../rules/cards { Side }
import ../rules/game { Game }
import ../rules/round { Round }
import ../session
import ./hands { LaidHand, Reckoning }
import ./ladder { FriendsLadder }
import ./settlement { FriendsSettlement }
import ./stall { Stall }
import ./weave { Design }
import ./words { Names }

pub view FriendsAccount(game: Game) {
  round = game.current
  names = Names.of(game)
  design = Design.of(game.market, game.deal_number())

  <Stall class="named" round={round} design={design}>
    view across() {
      <TurnedHand round={round} holder={round.opponent()} names={names}/>
    }
    view near() {
      <TurnedHand round={round} holder={round.player} names={names}/>
    }
    view title() { "{names.at(round, :seller)}'s {design.title()}" }
    view sheet() {
      <FriendsLadder round={round} names={names}/>
      <FriendsSettlement
        round={round}
        names={names}
        is_last={game.is_over()}
        on.next={session.go_on()}
      />
    }
  </Stall>
}

view TurnedHand(round: Round, holder: Side, names: Names) {
  <Reckoning round={round} holder={holder} names={names}/>
  <LaidHand round={round} holder={holder} names={names} label="Guessed"/>
}
