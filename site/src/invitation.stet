// The dialog that calls a new summit.
import widgets/dialog

import ./grid { Side }
import ./rival { Rank }

pub data Terms { rank: Rank, opener: Side }

table reputation(rank: Rank) -> Str {
  :attache    => "Takes a win if it's there, and never looks at your hand."
  :consul     => "Blocks your threats and lays traps, but walks into them too."
  :ambassador => "Never loses. A draw is an honor."
}

pub view Invitation(last: Terms, on.begin: Terms, on.close) {
  var terms = last

  <dialog.Dialog aria-labelledby="invitation-title" on.close={on.close()}>
    <form on.submit={on.begin(@terms)}>
      <h2 id="invitation-title">"Call a new summit"</h2>
      <fieldset>
        <legend>"Your rival"</legend>
        for rank in Rank.all {
          <Choice
            group="rival"
            label="The {rank.title}"
            is_chosen={@terms.rank == rank}
            on.choose={@terms.rank = rank}
          >
            <small>{reputation(rank)}</small>
          </Choice>
        }
      </fieldset>
      <fieldset class="openers">
        <legend>"Who speaks first"</legend>
        for side in Side.all {
          <Choice
            group="opener"
            label={if side == :blue { "You" } else { "Your rival" }}
            is_chosen={@terms.opener == side}
            on.choose={@terms.opener = side}
          ></Choice>
        }
      </fieldset>
      <footer>
        <button type="button" on.click={on.close()}>"Cancel"</button>
        <button class="primary" autofocus>"Begin"</button>
      </footer>
    </form>
  </dialog.Dialog>
}

view Choice(group: Literal, label: Str, is_chosen: Bool, on.choose, children: view()) {
  <label class="choice">
    <input
      type="radio"
      name={group}
      aria-label={label}
      checked={is_chosen}
      on.change={on.choose()}
    />
    <span><b>{label}</b>children()</span>
  </label>
}
