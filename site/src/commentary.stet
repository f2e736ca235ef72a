// The words beside the stage: what to do next, and the last two turns.
import ./current
import ./gestures
import ./hand
import ./playback
import ./rivals
import ./tone { tone }
import ./verdict { Verdict }
import ./warning
import ./wording

fn prompt() -> Text {
  player = current.duel.to_move()
  if current.is_pages_turn { return "{current.rival.title} is thinking…" }
  if hand.preview is some(preview) {
    return wording.forecast(preview.move, preview.board, player, current.rival)
  }

  if hand.lifted is some(socket) {
    return "Choose an empty socket for coil {socket}, or put it back."
  }

  turn = if current.rival == :friend {
    "{rivals.name(current.rival, player)}’s turn."
  } else {
    "Your turn."
  }

  if current.board.spare_coils(player) == 0 {
    return "{turn} You have no spare coils, so pick one up to move it."
  }

  "{turn} Plant a coil in an empty socket, or pick one up to move it."
}

pub view Commentary() {
  live played = current.duel.turns.size

  <section aria-label="Commentary">
    if current.has_verdict {
      <Verdict/>
    } else if playback.is_under_way {
      <p class="prompt shared">
        "The whole {if current.shown.is_match() and current.is_finished { "match" } else { "duel" }}, chord by chord."
        <button autofocus on.click={playback.stop()}>"Stop"</button>
      </p>
    } else {
      <p class="prompt {tone(current.duel.to_move())}" role="status">
        <span>
          {prompt()}
          if warning.is_risky { <strong class="risky">" Risky!"</strong> }
          if hand.preview is not none and gestures.needs_second_tap { " Tap again to play it." }
        </span>
      </p>
    }
    <div class="log" role="log">
      if @played == 0 { <Primer/> }
      for index in max(@played - 2, 0)..@played {
        turn = current.duel.turns.get(index) else continue
        <p class="turn {tone(turn.player)}">{wording.recap(current.duel, index, current.rival)}</p>
      }
    </div>
  </section>
}

view Primer() {
  live target = current.duel.to_move().rival()

  <p class="primer {tone(@target)}">
    "The arcs always join every coil by the shortest route. An arc between two of your coils scores its length, if it survives the reply. "
    if current.shown.is_person(current.duel.to_move()) {
      <b>"Try planting a coil on the {@target.name} arc."</b>
    } else {
      <b>"{current.rival.title} begins, and may go for the {@target.name} arc."</b>
    }
  </p>
}
