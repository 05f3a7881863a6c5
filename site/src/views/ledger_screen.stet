// The last screen, which says who won and who profited from saying less.
import ../invitation
import ../rules/cards { hand_size }
import ../rules/game { Game, Market }
import ../rules/ledger { Tally, leader }
import ../rules/rival { Rival }
import ./banter { Mood }
import ./ledger_table { LedgerTable, Totals }
import ./gain { Gain }
import ./portrait { Portrait }
import ./silence_chart { SilenceChart }
import ./words { Names }

fn who_won(player: Tally, opponent: Tally, names: Names) -> (Text, Mood) {
  lead = (player.gain - opponent.gain).abs()
  match leader(player.gain, opponent.gain) {
    some(:player) => ("{names.subject()} beat {names.opponent()} by {lead}", :sour)
    some(:opponent) => ("{names.opponent()} beat {names.object()} by {lead}", :pleased)
    none => ("{names.subject()} and {names.opponent()} are level", :calm)
  }
}

fn verdict(player: Tally, opponent: Tally, names: Names) -> Text {
  pair = names.pair()
  quieter = match leader(player.face_down, opponent.face_down) {
    some(:player) => "{names.subject()} kept more cards face down."
    some(:opponent) => "{names.opponent()} kept more cards face down."
    none => "{pair.each} kept as many cards face down."
  }

  richer = match leader(player.from_silence, opponent.from_silence) {
    _ if max(player.from_silence, opponent.from_silence) <= 0 => "Silence paid {pair.neither}."
    some(:player) => "{names.owner()} silence paid better."
    some(:opponent) => "{names.opponent()}'s silence paid better."
    none => "Silence paid {pair.both} the same."
  }

  "{quieter} {richer}"
}

pub view RivalsLedger(game: Game, rival: Rival, on.again) {
  <Ledger game={game}>
    view portrait(mood) { <Portrait rival={rival} mood={mood}/> }
    view buttons() {
      <button class="primary" on.click={on.again()}>"Play again"</button>
    }
  </Ledger>
}

pub view FriendsLedger(game: Game, on.again, on.rematch) {
  <Ledger class="named" game={game}>
    view buttons() {
      <button on.click={on.again()}>"Play again"</button>
      <button class="primary" on.click={on.rematch()}>"Rematch"</button>
    }
  </Ledger>
}

view Ledger(game: Game, portrait: view(Mood) = view(_) {}, buttons: view(), ...main) {
  rounds = game.settled()
  names = Names.of(game)
  (player, opponent) = (Tally.of(rounds, :player), Tally.of(rounds, :opponent))
  (headline, mood) = who_won(player, opponent, names)

  <main class="ledger paper light" ...>
    <header>
      portrait(mood)
      <hgroup>
        <h1 tabindex="-1" autofocus>{headline}</h1>
        <p><Totals settled={rounds} names={names}/></p>
      </hgroup>
      <div class="row">
        <Challenge market={game.market}/>
        buttons()
      </div>
    </header>
    <section>
      <div class="question">
        <hgroup>
          <h2>"Who profited from saying less?"</h2>
          <p class="verdict">{verdict(player, opponent, names)}</p>
        </hgroup>
        <Silence class="player" who={names.subject()} tally={player} deals={rounds.size}/>
        <Silence class="opponent" who={names.opponent()} tally={opponent} deals={rounds.size}/>
      </div>
      <SilenceChart market={game.market} rounds={rounds} names={names}/>
      <p class="note">
        "Each bar is how far the other side's last guess at the face-down cards erred in their"
        " holder's favor."
      </p>
    </section>
    <LedgerTable label="The eight deals" market={game.market} rounds={rounds} names={names}/>
  </main>
}

view Challenge(market: Market) {
  var notice = ""

  action copy_link() {
    skip if running

    link = invitation.link_to(market)
    @notice = if await Clipboard.write(link) { "Link copied." } else { "Send them {link}" }
  }

  <small role="status">{@notice}</small>
  <button on.click={copy_link()}>"Share these rugs"</button>
}

view Silence(who: Str, tally: Tally, deals: Int, ...p) {
  <p ...>
    <span>"{who} hid {tally.face_down} of {deals * hand_size} cards, for "</span>
    <Gain amount={tally.from_silence}/>
  </p>
}
