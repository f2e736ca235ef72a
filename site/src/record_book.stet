// The record as this browser keeps it for all its tabs.
import storage
import ./contest { Contest, Exclusion }
import ./record { Outcome, Record }
import ./rivals { Rival }

// Two tabs could lose a change by saving in the same few milliseconds. But a person makes the last
// move of every match, and clears the record, so each change waits for them.
live book = storage.slot("record", Record())

// Enters a match against the page that has just been finished. If the record didn't take it, this
// returns why.
pub fn enter(contest: Contest) -> Exclusion? {
  if not @book.change(it => it.enter(contest)) { return :finished_elsewhere }
  if not @book.has_failed { return none }

  // The slot holds on to a change that it couldn't save, and would show it until the next reload.
  @book.change(it => it.strike_out(contest))
  :unsaved
}

pub fn clear() { @book.change(it => it.clear()) }

// As in "2 won, 0 drawn, 1 lost".
pub fn tally(rival: Rival) -> Text {
  Outcome.all.map(outcome => "{@book.value.count(rival, outcome)} {outcome.name}").join(", ")
}
