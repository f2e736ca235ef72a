// The two places where the browser keeps a duel or a match.
import storage
import ./contest { Contest }
import ./saved { Saved }

// Each tab keeps its own through a reload. That's saved as the page opens, which is too soon to
// warn of lost changes.
live own_slot = storage.slot("duel", Saved {}, area: :session, shows_notice: false)

// A new tab starts from the one that changed last.
live latest_slot = storage.slot("duel", Saved {})

// This is only read as the page opens.
pub live restored = @own_slot.found else @latest_slot.value

// Makes the contest this tab's own, without making it the one that changed last.
pub fn adopt(contest: Contest) { @own_slot.set(Saved.of(contest)) }

pub fn save(contest: Contest) {
  saved = Saved.of(contest)
  @own_slot.set(saved)
  @latest_slot.set(saved)
}
