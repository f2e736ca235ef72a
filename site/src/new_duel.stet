// The dialog in which a person chooses whom to play, in a single duel or a match.
import widgets/dialog
import ./current
import ./hand
import ./record_book
import ./rivals { Rival }

pub view NewDuel(on.close) {
  // This is fixed as the dialog opens, so that the page's last move can't shift the focus.
  var has_duel_to_lose = current.is_under_way
  var is_match = false

  action ask_to_clear() {
    skip if running

    detail =
      "This forgets the matches won, drawn and lost against every rival, and can’t be undone."
    if await dialog.confirm(
      "Clear your record?",
      detail: detail,
      accept: "Clear",
      decline: "Keep it",
      is_destructive: true,
    ) {
      record_book.clear()
    }
  }

  <dialog.Dialog aria-labelledby="new-duel-title" on.close={on.close()}>
    // While there's a duel to lose, the focus starts here, where a stray Enter does nothing.
    <h2 id="new-duel-title" tabindex="-1" autofocus={@has_duel_to_lose}>"Choose your rival"</h2>
    if current.is_under_way {
      <p>
        "This gives up the {if current.shown.is_match() { "match" } else { "duel" }} that you’re playing."
      </p>
    }
    <div class="formats" role="radiogroup" aria-label="What to play">
      <label>
        <input type="radio" name="format" checked={not @is_match} on.change={@is_match = false}/>
        "Single duel"
      </label>
      <label>
        <input
          type="radio"
          name="format"
          aria-describedby="match-terms"
          checked={@is_match}
          on.change={@is_match = true}
        />
        "Match"
      </label>
    </div>
    <p id="match-terms" class="terms">
      "A match is two duels, and each side begins one. The higher total wins. Using Hint or Undo against the page makes it practice, which doesn’t count in the record of matches below."
    </p>
    <div class="rivals">
      for rival in Rival.all {
        <button
          class="plain rival"
          aria-label={rival.title}
          aria-describedby="style-{rival.name}"
          autofocus={rival == current.rival and not @has_duel_to_lose}
          on.click={
            hand.put_back()
            current.start(rival, @is_match)
            on.close()
          }
        >
          <b>{rival.title}</b>
          <span id="style-{rival.name}">
            {rival.style}
            if rival != :friend {
              " "
              <small class="record">{record_book.tally(rival)}</small>
            }
          </span>
        </button>
      }
    </div>
    <footer>
      <button class="ghost clear" on.click={ask_to_clear()}>"Clear the record"</button>
      <button on.click={on.close()}>"Cancel"</button>
    </footer>
  </dialog.Dialog>
}
