// Each player's score, spare coils and points by round, and how a match stands.
import ./current
import ./duel { round_count }
import ./hand
import ./rivals
import ./tone { tone }
import ./web { Player }

pub view Scoreboard() {
  <section class="scoreboard" aria-label="Scores">
    if current.shown.is_match() { <MatchCard/> }
    <PlayerCard player={:amber}/>
    <PlayerCard player={:blue}/>
  </section>
}

pub view Rounds() {
  <div class="rounds">
    <div class="legend" aria-hidden="true">
      <small>"Round"</small>
      for player in Player.all {
        <span class={tone(player)}>{rivals.name(current.rival, player)}</span>
      }
    </div>
    <ol aria-label="Points by round">
      for round in 1..=round_count { <Round round={round}/> }
    </ol>
  </div>
}

view MatchCard() {
  live starter = current.duel.starter
  live verb = if rivals.is_you(current.rival, @starter) { "begin" } else { "begins" }

  <div class="match">
    <p>
      <span class="which">
        "Duel {current.shown.duels().size} of 2 · {rivals.name(current.rival, @starter)} {@verb}"
      </span>
      <span role="status">
        if current.shown.exclusion == :practice { <b class="practice">"Practice"</b> }
      </span>
    </p>
    <p class="totals">
      <span>"Match totals"</span>
      for player in Player.all {
        " "
        <span class="total {tone(player)}">
          "{rivals.name(current.rival, player)} " <b>"{current.shown.total(player)}"</b>
        </span>
      }
    </p>
  </div>
}

view PlayerCard(player: Player) {
  live score = current.duel.score(player)
  live worth = current.board.worth(player)
  live spare = current.board.spare_coils(player)

  <div
    class="player {tone(player)}"
    class.to-move={not current.duel.is_over() and current.duel.to_move() == player}
  >
    <h2>{rivals.name(current.rival, player)}</h2>
    <p class="score" key={@score}>"{@score}"</p>
    <p class="worth">
      "Arcs worth " <b>"{@worth}"</b>
      if hand.preview?.board.worth(player) is some(planned) and planned != @worth {
        <b class="planned">" → {planned}"</b>
      }
    </p>
    <p class="spare">
      for i in 0..@spare key i { <i></i> }
      <span>{@spare.with_noun("spare coil", "spare coils")}</span>
    </p>
  </div>
}

view Round(round: Int) {
  <li
    aria-current={
      if not current.duel.is_over() and current.duel.round() == round { some("step") } else { none }
    }
  >
    <small><span class="sr-only">"Round "</span>"{round}"</small>
    for player in Player.all {
      <span class="points {tone(player)}">
        if current.duel.round_score(player, round) is some(points) {
          <span class="sr-only">"{rivals.name(current.rival, player)}: "</span>
          <b>"{points}"</b>
        }
      </span>
    }
  </li>
}
