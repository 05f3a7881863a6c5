// The first screen, which shows what the game is and offers three rivals or a friend.
import ../invitation
import ../rules/cards { Card }
import ../rules/friends { Friends }
import ../rules/rival { Rival }
import ./card_face { Back, Front }
import ./friends_form { PlayAFriend }
import ./portrait { Portrait }
import ./rug { Rug }
import ./weave { Design }
import ./words { name_of }

const boast = Card { aspect: :dye, grade: :fine }
const flaw = Card { aspect: :pile, grade: :ruined }

table introduction(rival: Rival) -> (Str, Str) {
  :tobias => ("Easy", "A traveler who thinks the best of everyone, at first.")
  :soraya => ("Fair fight", "A dealer who listens for what you leave out.")
  :ilyas  => ("Hard", "An old appraiser who assumes the worst, and is in no hurry.")
}

pub view Welcome(has_game: Bool, on.choose: Rival, on.friends: Friends) {
  <main class="welcome">
    <div class="pitch">
      <h1>"Show Me " <em>"the Flaw"</em></h1>
      <p class="lead">"You can't lie about the rug. But you needn't mention the moths."</p>
      <p>
        "A rug is worth the sum of six hidden cards. You hold three, and your rival holds three."
        " Haggle, turn over the cards that help your price, and keep quiet about the rest."
        " Just remember that silence says something too."
      </p>
    </div>
    <Teaser/>
    <section>
      <h2>"Choose a rival for eight deals"</h2>
      if invitation.market is some(market) {
        <p class="invited">
          "You've been invited to market {market}, so you'll get the same rugs as your friend. "
          if has_game { <a href="/">"Or go back to your own game."</a> }
        </p>
      }
      <div class="rivals">
        for rival in Rival.all {
          (difficulty, character) = introduction(rival)
          <button class="plain rival" id={rival.name} on.click={on.choose(rival)}>
            <Portrait rival={rival} mood={:calm}/>
            <span>
              <strong>{name_of(rival)} " " <small>{difficulty}</small></strong>{character}
            </span>
          </button>
        }
      </div>
      <PlayAFriend on.start={on.friends(value)}/>
    </section>
  </main>
}

// A rug with one card that can be turned over, to show how the cards change the picture.
view Teaser() {
  var is_turned = false

  <div class="teaser">
    <Rug
      design={Design { palette: :crimson, layout: :medallion }}
      known={if @is_turned { [boast, flaw] } else { [boast] }}
    />
    <div class="fan">
      <div><Front card={boast}/></div>
      <button
        class="plain"
        aria-label="Turn the card over"
        aria-pressed={@is_turned}
        on.click={@is_turned = not @is_turned}
      >
        if @is_turned { <Front card={flaw}/> } else { <Back aspect={flaw.aspect}/> }
      </button>
      <p>
        if @is_turned { "Ah." } else { "← Turn it over" }
      </p>
    </div>
  </div>
}
