// The way into a game between friends: a button, and a dialog that asks for their names.
import icons { Icon }
import widgets/dialog
import ../rules/friends { Friends, NameProblem, Place, longest_name }

fn explain(problem: NameProblem) -> Text {
  match problem {
    :blank(place) => "The {place.name} name is missing. It needs 1 to {longest_name} characters."
    :too_long(place) =>
      "The {place.name} name is too long. It can have {longest_name} characters at most."
    :same => "The two names must be different."
  }
}

fn place_of(problem: NameProblem) -> Place {
  match problem {
    :blank(place) | :too_long(place) => place
    :same => :second
  }
}

pub view PlayAFriend(on.start: Friends) {
  var is_asking = false
  var first = ""
  var second = ""
  var problem: NameProblem? = none

  live at_fault = @problem.map(place_of)

  fn submit() {
    friends = Friends.named(@first, @second) catch refusal {
      @problem = refusal
      Window.focus("{place_of(refusal).name}-name")
      return
    }

    @is_asking = false
    on.start(friends)
  }

  <p class="friend">
    <button class="opener" on.click={@is_asking = true}>
      <Icon name={icons.users}/>"Play a friend"
    </button>
    "Two people, and one screen to pass between them."
  </p>
  if @is_asking {
    <dialog.Dialog class="names paper light" aria-labelledby="who" on.close={@is_asking = false}>
      <h2 id="who">"Who's playing?"</h2>
      <form on.submit={submit()} on.input={@problem = none}>
        <label>
          "First player, who sells first"
          <input
            id="first-name"
            autocomplete="off"
            autofocus
            aria-invalid={@at_fault == :first}
            value={edit @first}
          />
        </label>
        <label>
          "Second player"
          <input
            id="second-name"
            autocomplete="off"
            aria-invalid={@at_fault == :second}
            value={edit @second}
          />
        </label>
        <p class="problem" role="alert">
          if @problem is some(found) { {explain(found)} }
        </p>
        <footer>
          <button type="button" on.click={@is_asking = false}>"Cancel"</button>
          <button class="primary">"Start"</button>
        </footer>
      </form>
    </dialog.Dialog>
  }
}
