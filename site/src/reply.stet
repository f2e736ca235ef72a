// The page's turns.
import worker
import ./current
import ./opponent

// The page waits this long, so that a person can see and hear what their own move did.
const thinking_time = 1400ms

task think_and_move {
  run while current.is_pages_turn
  restart on current.played

  skill = current.rival.skill else return
  await sleep(thinking_time)
  (position, seed) = (current.played.duel(), Random.below(1_000_000_000))

  // If no worker can be started, the page thinks on its own thread.
  choice = await worker.run(() => opponent.choose(position, skill, seed))
    else opponent.choose(position, skill, seed)
  current.play_for_page(choice else panic("there's always a move until the duel is over"))
}
