// The dialog that calls a new summit.
import widgets/dialog

import ./grid { Side }
import ./summit { Opponent }

pub data Terms { opponent: Opponent, opener: Side }

const opponents: List<Opponent> = [
  :computer(:attache), :computer(:consul), :computer(:ambassador), :friend,
]

fn title(opponent: Opponent) -> Text {
  if opponent is :computer(rank) { "The {rank.title}" } else { "A friend" }
}

fn reputation(opponent: Opponent) -> Text {
  match opponent {
    :computer(:attache) => "Takes a win, but never notices a threat."
    :computer(:consul) => "Blocks threats and lays traps. Can be beaten if you speak first."
    :computer(:ambassador) => "Never loses. A draw is an honor."
    :friend => "Share this screen, with a board each. You are Blue."
  }
}

pub view Invitation(last: Terms, on.begin: Terms, on.close) {
  var terms = last

  <dialog.Dialog aria-labelledby="invitation-title" on.close={on.close()}>
    <form on.submit={on.begin(@terms)}>
      <h2 id="invitation-title">"Call a new summit"</h2>
      <fieldset class="rivals">
        <legend>"Your rival"</legend>
        for opponent in opponents key title(opponent) {
          <Choice
            group="rival"
            label={title(opponent)}
            is_chosen={@terms.opponent == opponent}
            on.choose={@terms.opponent = opponent}
          >
            <small>{reputation(opponent)}</small>
          </Choice>
        }
      </fieldset>
      <fieldset class="openers">
        <legend>"Who speaks first"</legend>
        for side in Side.all {
          <Choice
            group="opener"
            label={if side == :blue { "You" } else { "Your rival" }}
            is_chosen={@terms.opener == side}
            on.choose={@terms.opener = side}
          ></Choice>
        }
      </fieldset>
      <footer>
        <button type="button" on.click={on.close()}>"Cancel"</button>
        <button class="primary" autofocus>"Begin"</button>
      </footer>
    </form>
  </dialog.Dialog>
}

view Choice(group: Literal, label: Str, is_chosen: Bool, on.choose, children: view()) {
  <label class="choice">
    <input
      type="radio"
      name={group}
      aria-label={label}
      checked={is_chosen}
      on.change={on.choose()}
    />
    <span><b>{label}</b>children()</span>
  </label>
}
