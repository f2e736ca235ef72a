// The duel in progress, and the page's turns in it.
import storage
import worker
import ./board { Move }
import ./game { Game }
import ./openings { Opening }
import ./opponent
import ./rivals { Rival }
import ./saved { Saved }

// The page waits this long, so that a person can see and hear what their own move did.
const thinking_time = 1400ms

// This is only read as the page opens, so each tab plays its own duel, and the latest move is kept.
live slot = storage.slot("duel", Saved {})

pub var rival = @slot.value.rival
var opening: Opening = @slot.value.opening
pub var game = @slot.value.game()

pub live board = @game.board()
pub live is_under_way = not @game.turns.is_empty() and not @game.is_over()
pub live can_undo = not @game.turns.is_empty()
pub live is_pages_turn = not @game.is_over() and @game.to_move() == :blue and @rival != :friend
pub live is_persons_turn = not @game.is_over() and not @is_pages_turn

// An opening is used again if nobody has played from it.
pub fn start(against: Rival) {
  if not @game.turns.is_empty() { @opening = openings.next(@opening) }
  @rival = against
  @game = Game(openings.board(@opening))
  save()
}

// Makes a person's move, if it's their turn and the move is allowed.
pub fn play(move: Move) {
  if @is_persons_turn { make(move) }
}

fn make(move: Move) {
  if @game.play(move) { save() }
}

fn save() { @slot.set(Saved.of(@rival, @opening, @game)) }

// Goes back to before a person's last move, which takes back the page's reply to it too.
pub fn undo() {
  if not @can_undo { return }
  is_after_reply = @rival != :friend and @game.to_move() == :amber
  @game = @game.rewound_to(@game.turns.size - if is_after_reply { 2 } else { 1 })
  save()
}

task answer {
  run while @is_pages_turn
  restart on @game

  skill = @rival.skill else return
  await sleep(thinking_time)
  (position, seed) = (@game, Random.below(1_000_000_000))

  // If no worker can be started, the page thinks on its own thread.
  choice = await worker.run(() => opponent.choose(position, skill, seed))
    else opponent.choose(position, skill, seed)
  make(choice else panic("there's always a move until the duel is over"))
}
