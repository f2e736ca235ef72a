// How the duel or the match ended, and what to do next.
import ./current
import ./playback
import ./record_book
import ./rivals { Rival }
import ./tone { tone }
import ./wording

pub view Verdict() {
  live winner = current.shown.leader()
  live next = if @winner == :amber { rivals.stronger_than(current.rival) } else { none }

  fn play_again(rival: Rival) { current.start(rival, current.shown.is_match()) }

  <div class="verdict {tone(@winner)}" class.in-match={current.shown.is_match()}>
    <h2 role="status">{wording.verdict(current.shown)}</h2>
    if current.shown.second is some(second) {
      <ul>
        <li>"First duel: {wording.scores(current.shown.first, current.rival)}"</li>
        <li>"Second duel: {wording.scores(second, current.rival)}"</li>
      </ul>
      if current.rival != :friend {
        <p class="record">
          "Your record against {current.rival.title}: {record_book.tally(current.rival)}"
        </p>
      }
      if current.shown.exclusion is some(reason) {
        <p class="uncounted">{wording.why_not_counted(reason)}</p>
      }
    }
    <div class="row">
      if current.shown.is_between_duels() {
        <button class="primary" on.click={current.begin_second()}>"Second duel"</button>
      } else {
        if @next is some(rival) {
          <button class="primary" on.click={play_again(rival)}>"Face {rival.title}"</button>
        }
        <button class.primary={@next is none} on.click={play_again(current.rival)}>
          "Rematch"
        </button>
      }
      <button on.click={playback.start(current.shown.step_count())}>"Play it back"</button>
    </div>
  </div>
}

// The result is also flashed across the stage, and fades to leave the last web in view.
pub view Banner() {
  <p class="banner {tone(current.shown.leader())}" aria-hidden="true">
    {wording.headline(current.shown)}
  </p>
}
