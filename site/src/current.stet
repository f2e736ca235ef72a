// The duel or the match in progress, and the page's turns in it.
import page
import storage
import worker
import ./board { Move }
import ./contest { Contest }
import ./openings
import ./opponent
import ./record_book
import ./rivals { Rival }
import ./saved { Saved }

// The page waits this long, so that a person can see and hear what their own move did.
const thinking_time = 1400ms

// How long each chord is held in an encore.
const beat = 900ms

// Each tab keeps its own duel through a reload. That's saved as the page opens, which is too soon
// to warn of lost changes.
live own_slot = storage.slot("duel", Saved {}, area: :session, shows_notice: false)

// A new tab starts from the duel that changed last.
live latest_slot = storage.slot("duel", Saved {})

// This is only read as the page opens.
live restored = @own_slot.found else @latest_slot.value

var played = @restored.contest()
pub live rival = @played.rival

// An encore plays the finished duels again by itself. This is how many steps have been shown.
var encore_steps: Size? = none
pub live is_encore = @encore_steps is not none

// The contest as it's shown, and its present duel.
pub live shown = if @encore_steps is some(count) { @played.rewound_to(count) } else { @played }
pub live game = @shown.game()
pub live board = @game.board()

// An encore passes the end of a match's first duel without stopping for its result.
pub live has_verdict = @game.is_over() and not @is_encore

// The turns that people took, without the page's.
pub live persons_turns = @game.turns.filter(turn => @shown.is_person(turn.player))

pub live is_finished = @played.is_over()
pub live is_under_way = @played.step_count() > 0 and not @is_finished
pub live can_undo = @played.undo_point() is not none and not @is_encore
live is_in_play = not @is_encore and not @game.is_over()
pub live is_persons_turn = @is_in_play and @played.is_person(@game.to_move())
pub live is_pages_turn = @is_in_play and not @is_persons_turn

// An opening is used again if nobody has played from it.
pub fn start(against: Rival, is_match: Bool) {
  stop_encore()
  opening = if @played.step_count() > 0 { openings.next(@played.opening) } else { @played.opening }
  @played = Contest(against, opening, if is_match { page.uuid() } else { none })
  save()
}

pub fn begin_second() {
  @played.begin_second()
  save()
}

// Makes a person's move, if it's their turn and the move is allowed.
pub fn play(move: Move) {
  if @is_persons_turn { make(move) }
}

fn make(move: Move) {
  if not @played.play(move) { return }
  if @played.is_match_against_page() and @played.is_over() { @is_due = true } else { save() }
}

// Only its last move makes a match due for the record, so no reload or encore enters it again.
var is_due = false

// Changing the record can run a slot's handlers. As a task, that stays out of the move itself, and
// so out of what hand.press_key_on claims about it.
task enter_the_match {
  run while @is_due

  if record_book.enter(@played) is some(reason) { @played.exclude(reason) }
  save()
  @is_due = false
}

fn save() {
  saved = Saved.of(@played)
  @own_slot.set(saved)
  @latest_slot.set(saved)
}

// The duel that a tab opens with is its own, even before anyone has moved in it.
task adopt_the_duel { @own_slot.set(Saved.of(@played)) }

pub fn undo() {
  if not @can_undo { return }
  @played.undo()
  save()
}

// A hint makes a match against the page practice.
pub fn take_hint() {
  if not @played.is_match_against_page() { return }
  @played.exclude(:practice)
  save()
}

task answer {
  run while @is_pages_turn
  restart on @played

  skill = @rival.skill else return
  await sleep(thinking_time)
  (position, seed) = (@played.game(), Random.below(1_000_000_000))

  // If no worker can be started, the page thinks on its own thread.
  choice = await worker.run(() => opponent.choose(position, skill, seed))
    else opponent.choose(position, skill, seed)
  make(choice else panic("there's always a move until the duel is over"))
}

pub action encore() {
  restart if running

  for count in 0..@played.step_count() {
    @encore_steps = count
    await sleep(beat)
  }

  @encore_steps = none
}

pub fn stop_encore() {
  encore.stop()
  @encore_steps = none
}
