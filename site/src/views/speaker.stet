// Who's across the table: a rival and what they're saying, or a friend's name.
import ../rules/cards { Side }
import ../rules/reading { most_wary }
import ../rules/rival { Temper }
import ../rules/round { Round }
import ./banter { Cue, line, pitch }
import ./portrait { Portrait }
import ./words { name_of }

pub view Speaker(round: Round, temper: Temper) {
  rival = temper.rival
  cue = Cue.of(round)

  <div class="speaker">
    <div class="who">
      <Portrait rival={rival} mood={cue.mood}/>
      <h2>{name_of(rival)}</h2>
      <small>"Wariness {temper.wariness}/{most_wary}"</small>
    </div>
    <blockquote aria-live="polite">
      if round.is_turn_of(round.opponent()) {
        <span class="dots" aria-hidden="true"><i></i><i></i><i></i></span>
      } else {
        <p>{line(rival, cue)}</p>
        if pitch(round) is some(words) { <p><strong>{words}</strong></p> }
      }
    </blockquote>
  </div>
}

pub view Nameplate(name: Str, side: Side, is_player: Bool = false) {
  <hgroup class="nameplate" class.player={is_player}>
    <h2>{name}</h2>
    <small>
      if side == :seller { "Seller" } else { "Buyer" }
    </small>
  </hgroup>
}
