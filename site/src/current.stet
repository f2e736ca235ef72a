// The duel or the match that this tab is playing, and each way that it can change.
import page
import ./board { Move }
import ./contest { Contest, Exclusion }
import ./openings
import ./playback
import ./rivals { Rival }
import ./slots

pub var played = slots.restored.contest()
pub live rival = @played.rival

// What a tab opens with is its own, even before anyone has moved in it.
task adopt_the_contest { slots.adopt(@played) }

// How many moves have been made since the page opened. scorekeeper.stet saves each of them.
pub var moves_made = 0

// The contest as it's shown, and its present duel.
pub live shown = if playback.steps_shown is some(count) {
  @played.rewound_to(count)
} else {
  @played
}

pub live duel = @shown.duel()
pub live board = @duel.board()

// A playback passes the end of a match's first duel without stopping for its result.
pub live has_verdict = @duel.is_over() and not playback.is_under_way

// The turns that people took, without the page's.
pub live persons_turns = @duel.turns.filter(turn => @shown.is_person(turn.player))

pub live is_finished = @played.is_over()
pub live is_under_way = @played.step_count() > 0 and not @is_finished
pub live can_undo = @played.undo_point() is not none and not playback.is_under_way
live is_in_play = not playback.is_under_way and not @duel.is_over()
pub live is_persons_turn = @is_in_play and @played.is_person(@duel.to_move())
pub live is_pages_turn = @is_in_play and not @is_persons_turn

// An opening is used again if nobody has played from it.
pub fn start(against: Rival, is_match: Bool) {
  playback.stop()
  opening = if @played.step_count() > 0 { openings.next(@played.opening) } else { @played.opening }
  @played = Contest(against, opening, if is_match { page.uuid() } else { none })
  slots.save(@played)
}

pub fn begin_second() {
  @played.begin_second()
  slots.save(@played)
}

// Makes a person's move, if it's their turn and the move is allowed.
pub fn play(move: Move) {
  if @is_persons_turn { make(move) }
}

pub fn play_for_page(move: Move) {
  if @is_pages_turn { make(move) }
}

fn make(move: Move) {
  if @played.play(move) { @moves_made += 1 }
}

pub fn undo() {
  if not @can_undo { return }
  @played.undo()
  slots.save(@played)
}

// A hint makes a match against the page practice.
pub fn take_hint() {
  if not @played.is_match_against_page() { return }
  @played.exclude(:practice)
  slots.save(@played)
}

// Notes why the record didn't take the match that has just ended.
pub fn exclude(reason: Exclusion) { @played.exclude(reason) }
