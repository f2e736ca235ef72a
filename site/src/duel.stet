// The duel in progress, and the page's turns in it.
import storage
import worker
import ./board { Move }
import ./game { Game, turn_count }
import ./openings { Opening }
import ./opponent
import ./rivals { Rival }
import ./saved { Saved }

// The page waits this long, so that a person can see and hear what their own move did.
const thinking_time = 1400ms

// How long each chord is held in an encore.
const beat = 900ms

// Each tab keeps its own duel through a reload. That's saved as the page opens, which is too soon
// to warn of lost changes.
live own_slot = storage.slot("duel", Saved {}, area: :session, shows_notice: false)

// A new tab starts from the duel that changed last.
live latest_slot = storage.slot("duel", Saved {})

// This is only read as the page opens.
live restored = @own_slot.found else @latest_slot.value

pub var rival = @restored.rival
var opening: Opening = @restored.opening
var played = @restored.game()

// The proof that a saved duel comes back needs this.
tested claim @played.opening == openings.board(@opening)

// An encore plays a finished duel again by itself. This is how many of its turns have been shown.
var encore_turns: Size? = none
pub live is_encore = @encore_turns is not none

// The duel as it's shown.
pub live game = if @encore_turns is some(count) { @played.rewound_to(count) } else { @played }
pub live board = @game.board()

// The turns that people took, without the page's replies.
pub live persons_turns = @game.turns.filter(turn => turn.player == :amber or @rival == :friend)

pub live is_under_way = not @played.turns.is_empty() and not @played.is_over()
pub live can_undo = not @played.turns.is_empty() and not @is_encore
pub live is_pages_turn = not @played.is_over() and @played.to_move() == :blue and @rival != :friend
pub live is_persons_turn = not @played.is_over() and not @is_pages_turn

// An opening is used again if nobody has played from it.
pub fn start(against: Rival) {
  stop_encore()
  if not @played.turns.is_empty() { @opening = openings.next(@opening) }
  @rival = against
  @played = Game(openings.board(@opening))
  save()
}

// Makes a person's move, if it's their turn and the move is allowed.
pub fn play(move: Move) {
  if @is_persons_turn { make(move) }
}

fn make(move: Move) {
  if @played.play(move) { save() }
}

fn save() {
  saved = Saved.of(@rival, @opening, @played)
  @own_slot.set(saved)
  @latest_slot.set(saved)
}

// The duel that a tab opens with is its own, even before anyone has moved in it.
task adopt_the_duel { @own_slot.set(Saved.of(@rival, @opening, @played)) }

// Goes back to before a person's last move, which takes back the page's reply to it too.
pub fn undo() {
  if not @can_undo { return }
  is_after_reply = @rival != :friend and @played.to_move() == :amber
  @played = @played.rewound_to(@played.turns.size - if is_after_reply { 2 } else { 1 })
  save()
}

task answer {
  run while @is_pages_turn
  restart on @played

  skill = @rival.skill else return
  await sleep(thinking_time)
  (position, seed) = (@played, Random.below(1_000_000_000))

  // If no worker can be started, the page thinks on its own thread.
  choice = await worker.run(() => opponent.choose(position, skill, seed))
    else opponent.choose(position, skill, seed)
  make(choice else panic("there's always a move until the duel is over"))
}

pub action encore() {
  restart if running

  for count in 0..turn_count {
    @encore_turns = count
    await sleep(beat)
  }

  @encore_turns = none
}

pub fn stop_encore() {
  encore.stop()
  @encore_turns = none
}
