// Writes down each move: in the record if it ends a match against the page, and then in the slots.
import ./current
import ./record_book
import ./slots

// Only a move starts this, so no reload or playback enters a match again.
//
// Changing the record can run a slot's handlers. As a task, that stays out of the move itself, and
// so out of what hand.stet and gestures.stet claim about it.
task write_down_the_move {
  run while current.moves_made > 0
  restart on current.moves_made

  if current.played.is_match_against_page() and current.is_finished {
    if record_book.enter(current.played) is some(reason) { current.exclude(reason) }
  }

  slots.save(current.played)
}
