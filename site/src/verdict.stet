// How the duel ended, and what to do next.
import ./duel
import ./rivals
import ./tone { tone }
import ./wording

pub view Verdict() {
  live winner = duel.game.leader()
  live next = if @winner == :amber { rivals.stronger_than(duel.rival) } else { none }

  <div class="verdict {tone(@winner)}">
    <h2 role="status">{wording.verdict(duel.game, duel.rival)}</h2>
    <div class="row">
      if @next is some(rival) {
        <button class="primary" on.click={duel.start(rival)}>"Face {rival.title}"</button>
      }
      <button class.primary={@next is none} on.click={duel.start(duel.rival)}>"Rematch"</button>
      <button on.click={duel.encore()}>"Play it back"</button>
    </div>
  </div>
}

// The result is also flashed across the stage, and fades to leave the last web in view.
pub view Banner() {
  <p class="banner {tone(duel.game.leader())}" aria-hidden="true">
    {wording.headline(duel.game, duel.rival)}
  </p>
}
