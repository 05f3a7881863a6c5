// The last screen, which says who won and who profited from saying less.
import ../invitation
import ../rules/cards { hand_size }
import ../rules/game { Game, Market }
import ../rules/ledger { Tally, leader, total_bonus }
import ./banter { Mood }
import ./ledger_table { LedgerTable }
import ./gain { Gain }
import ./portrait { Portrait }
import ./silence_chart { SilenceChart }
import ./words { Names }

fn outcome(own: Tally, theirs: Tally, name: Str) -> (Text, Mood) {
  match leader(own.gain, theirs.gain) {
    some(:player) => ("You beat {name} by {own.gain - theirs.gain}", :sour)
    some(:rival) => ("{name} beat you by {theirs.gain - own.gain}", :pleased)
    none => ("You and {name} are level", :calm)
  }
}

fn verdict(own: Tally, theirs: Tally, name: Str) -> Text {
  quieter = match leader(own.face_down, theirs.face_down) {
    some(:player) => "You kept more cards face down."
    some(:rival) => "{name} kept more cards face down."
    none => "You each kept as many cards face down."
  }

  richer = match leader(own.from_silence, theirs.from_silence) {
    _ if max(own.from_silence, theirs.from_silence) <= 0 => "Silence paid neither of you."
    some(:player) => "Your silence paid better."
    some(:rival) => "{name}'s silence paid better."
    none => "Silence paid you both the same."
  }

  "{quieter} {richer}"
}

pub view LedgerScreen(game: Game, on.again) {
  rounds = game.settled()
  names = Names.of(game)
  name = names.rival
  (own, theirs) = (Tally.of(rounds, :player), Tally.of(rounds, :rival))
  (headline, mood) = outcome(own, theirs, name)

  <main class="ledger paper light">
    <header>
      if game.rival() is some(rival) { <Portrait rival={rival} mood={mood}/> }
      <hgroup>
        <h1 tabindex="-1" autofocus>{headline}</h1>
        <p>
          "Your " <Gain amount={own.gain}/> " and {name}'s " <Gain amount={theirs.gain}/>
          " make up the {total_bonus(rounds)} of bonus that you saved."
        </p>
      </hgroup>
      <div class="row">
        <Challenge market={game.market}/>
        <button class="primary" on.click={on.again()}>"Play again"</button>
      </div>
    </header>
    <section>
      <div class="question">
        <hgroup>
          <h2>"Who profited from saying less?"</h2>
          <p class="verdict">{verdict(own, theirs, name)}</p>
        </hgroup>
        <Silence class="yours" who="You" tally={own} deals={rounds.size}/>
        <Silence class="theirs" who={name} tally={theirs} deals={rounds.size}/>
      </div>
      <SilenceChart market={game.market} rounds={rounds} names={names}/>
      <p class="note">
        "Each bar is how far the other side's last guess at the face-down cards erred in their"
        " holder's favor."
      </p>
    </section>
    <LedgerTable market={game.market} rounds={rounds} name={name}/>
  </main>
}

view Challenge(market: Market) {
  var notice = ""

  action copy_link() {
    skip if running

    link = invitation.link_to(market)
    @notice = if await Clipboard.write(link) { "Link copied." } else { "Send them {link}" }
  }

  <small role="status">{@notice}</small>
  <button on.click={copy_link()}>"Share these rugs"</button>
}

view Silence(who: Str, tally: Tally, deals: Int, ...p) {
  <p ...>
    <span>"{who} hid {tally.face_down} of {deals * hand_size} cards, for "</span>
    <Gain amount={tally.from_silence}/>
  </p>
}
