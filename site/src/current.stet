// The duel or the match in progress, and the page's turns in it.
import page
import worker
import ./board { Move }
import ./contest { Contest }
import ./openings
import ./opponent
import ./playback
import ./record_book
import ./rivals { Rival }
import ./slots

// The page waits this long, so that a person can see and hear what their own move did.
const thinking_time = 1400ms

var played = slots.restored.contest()
pub live rival = @played.rival

// The contest as it's shown, and its present duel.
pub live shown = if playback.steps_shown is some(count) {
  @played.rewound_to(count)
} else {
  @played
}

pub live game = @shown.game()
pub live board = @game.board()

// A playback passes the end of a match's first duel without stopping for its result.
pub live has_verdict = @game.is_over() and not playback.is_under_way

// The turns that people took, without the page's.
pub live persons_turns = @game.turns.filter(turn => @shown.is_person(turn.player))

pub live is_finished = @played.is_over()
pub live is_under_way = @played.step_count() > 0 and not @is_finished
pub live can_undo = @played.undo_point() is not none and not playback.is_under_way
live is_in_play = not playback.is_under_way and not @game.is_over()
pub live is_persons_turn = @is_in_play and @played.is_person(@game.to_move())
pub live is_pages_turn = @is_in_play and not @is_persons_turn

// An opening is used again if nobody has played from it.
pub fn start(against: Rival, is_match: Bool) {
  playback.stop()
  opening = if @played.step_count() > 0 { openings.next(@played.opening) } else { @played.opening }
  @played = Contest(against, opening, if is_match { page.uuid() } else { none })
  slots.save(@played)
}

pub fn begin_second() {
  @played.begin_second()
  slots.save(@played)
}

// Makes a person's move, if it's their turn and the move is allowed.
pub fn play(move: Move) {
  if @is_persons_turn { make(move) }
}

fn make(move: Move) {
  if not @played.play(move) { return }
  if @played.is_match_against_page() and @played.is_over() {
    @is_due = true
  } else {
    slots.save(@played)
  }
}

// Only its last move makes a match due for the record, so no reload or playback enters it again.
var is_due = false

// Changing the record can run a slot's handlers. As a task, that stays out of the move itself, and
// so out of what hand.press_key_on claims about it.
task enter_the_match {
  run while @is_due

  if record_book.enter(@played) is some(reason) { @played.exclude(reason) }
  slots.save(@played)
  @is_due = false
}

// What a tab opens with is its own, even before anyone has moved in it.
task adopt_the_contest { slots.adopt(@played) }

pub fn undo() {
  if not @can_undo { return }
  @played.undo()
  slots.save(@played)
}

// A hint makes a match against the page practice.
pub fn take_hint() {
  if not @played.is_match_against_page() { return }
  @played.exclude(:practice)
  slots.save(@played)
}

task answer {
  run while @is_pages_turn
  restart on @played

  skill = @rival.skill else return
  await sleep(thinking_time)
  (position, seed) = (@played.game(), Random.below(1_000_000_000))

  // If no worker can be started, the page thinks on its own thread.
  choice = await worker.run(() => opponent.choose(position, skill, seed))
    else opponent.choose(position, skill, seed)
  make(choice else panic("there's always a move until the duel is over"))
}
