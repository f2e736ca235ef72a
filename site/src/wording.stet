// The sentences that tell a person what has happened, and what a move would do.
import ./board { Board, Move }
import ./contest { Contest, Exclusion }
import ./duel { Duel }
import ./rivals { Rival, name, possessive }
import ./web { Arc, Player }

pub fn arc_name(arc: Arc) -> Text { "{arc.low()}–{arc.high()}" }

// Tells of the turn with this index: the move, the rival's arcs that it broke, and what was scored.
pub fn recap(duel: Duel, index: Size, rival: Rival) -> Text {
  turn = duel.turns[index]
  other = turn.player.rival()
  before = duel.rewound_to(index).board()
  broken = before.arcs_missing_from(turn.board).filter(arc => arc.owner() == other)
  deed = match turn.move {
    :plant(to) => "planted at {to}"
    :shift(from, to) => "moved {from} to {to}"
  }

  damage = if broken.is_empty() {
    ""
  } else {
    ", breaking {broken.map(arc_name).sorted().join(" and ")}"
  }

  "{name(rival, turn.player)} {deed}{damage}. {name(rival, other)} scored {turn.payout()}."
}

// Tells what the player's move would leave, given the board after it.
pub fn forecast(move: Move, after: Board, player: Player, rival: Rival) -> Text {
  deed = match move {
    :plant(to) => "Plant at {to}"
    :shift(from, to) => "Move {from} to {to}"
  }

  other = player.rival()
  "{deed}: {name(rival, other)} scores {after.worth(other)}, and {possessive(rival, player)} arcs are worth {after.worth(player)}."
}

// Tells who has won: a single duel, the first duel of a match, or the match.
pub fn headline(contest: Contest) -> Text {
  prize = if contest.is_between_duels() { "first duel" } else { "match" }
  winner = contest.leader() else {
    return if contest.is_match() { "The {prize} is drawn" } else { "A draw" }
  }

  rival = contest.rival
  wins = if rivals.is_you(rival, winner) { "You win" } else { "{name(rival, winner)} wins" }
  if contest.is_match() { "{wins} the {prize}" } else { wins }
}

pub fn verdict(contest: Contest) -> Text {
  (amber, blue) = (contest.total(:amber), contest.total(:blue))
  "{headline(contest)}, {max(amber, blue)} to {min(amber, blue)}"
}

// As in "You 32, Surge 36".
pub fn scores(duel: Duel, rival: Rival) -> Text {
  Player.all.map(player => "{name(rival, player)} {duel.score(player)}").join(", ")
}

pub table why_not_counted(exclusion: Exclusion) -> Str {
  :practice           => "This match wasn’t counted. It was practice, since Hint or Undo was used."
  :finished_elsewhere => "This match wasn’t counted. It was already finished in another tab."
  :unsaved            => "This match wasn’t counted. This browser couldn’t save the record."
}
