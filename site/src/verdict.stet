// How the duel or the match ended, and what to do next.
import ./duel
import ./record_book
import ./rivals { Rival }
import ./tone { tone }
import ./wording

pub view Verdict() {
  live winner = duel.shown.leader()
  live next = if @winner == :amber { rivals.stronger_than(duel.rival) } else { none }

  fn play_again(rival: Rival) { duel.start(rival, duel.shown.is_match()) }

  <div class="verdict {tone(@winner)}" class.in-match={duel.shown.is_match()}>
    <h2 role="status">{wording.verdict(duel.shown)}</h2>
    if duel.shown.second is some(second) {
      <ul>
        <li>"First duel: {wording.scores(duel.shown.first, duel.rival)}"</li>
        <li>"Second duel: {wording.scores(second, duel.rival)}"</li>
      </ul>
      if duel.rival != :friend {
        <p class="record">
          "Your record against {duel.rival.title}: {record_book.tally(duel.rival)}"
        </p>
      }
      if duel.shown.exclusion is some(reason) {
        <p class="uncounted">{wording.why_not_counted(reason)}</p>
      }
    }
    <div class="row">
      if duel.shown.is_between_duels() {
        <button class="primary" on.click={duel.begin_second()}>"Second duel"</button>
      } else {
        if @next is some(rival) {
          <button class="primary" on.click={play_again(rival)}>"Face {rival.title}"</button>
        }
        <button class.primary={@next is none} on.click={play_again(duel.rival)}>"Rematch"</button>
      }
      <button on.click={duel.encore()}>"Play it back"</button>
    </div>
  </div>
}

// The result is also flashed across the stage, and fades to leave the last web in view.
pub view Banner() {
  <p class="banner {tone(duel.shown.leader())}" aria-hidden="true">
    {wording.headline(duel.shown)}
  </p>
}
