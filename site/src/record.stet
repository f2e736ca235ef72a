// The matches that have been won, drawn and lost against each of the page's rivals.
import json { Json }
import ./contest { Contest }
import ./rivals { Rival }

pub type Outcome = won | drawn | lost

// A match that was practice, or has been cleared, is remembered too, or another tab could count it.
pub type Entry = counted(rival: Rival, outcome: Outcome) | uncounted

// Each finished match has one entry, under its id, so none can be counted twice.
pub type Record { finished: Map<Text, Entry> = Map() }
pub Record is Json

pub fn Record.new() -> Record {
  claim every contest: Contest { not result.has(contest) }

  Record {}
}

pub fn Record.count(self, rival: Rival, outcome: Outcome) -> Int {
  @finished.values().count(entry => entry == :counted(rival, outcome))
}

// The person plays Amber.
fn outcome_of(contest: Contest) -> Outcome {
  claim (result == :won) == (contest.total(:amber) > contest.total(:blue))
  claim (result == :lost) == (contest.total(:amber) < contest.total(:blue))

  match contest.leader() {
    some(:amber) => :won
    some(:blue) => :lost
    none => :drawn
  }
}

// Whether this match has been finished, in any tab.
pub fn Record.has(self, contest: Contest) -> Bool {
  contest.match_id is some(id) and @finished.has(id)
}

// Returns false, and changes nothing, unless this is the first finish of a match against the page.
pub fn Record.enter(edit self, contest: Contest) -> Bool {
  claim result
    == (contest.is_match()
      and contest.rival != :friend
      and contest.is_over()
      and not old @has(contest))
  claim result or identical(self, old self)
  claim every other: Contest {
    @has(other) == (old @has(other) or (result and other.match_id == contest.match_id))
  }

  // Unless it's excluded, it adds one to its own rival's count of its own outcome, and to no other.
  claim every rival: Rival {
    every outcome: Outcome {
      is_added = result
        and contest.exclusion is none
        and rival == contest.rival
        and outcome == outcome_of(contest)
      @count(rival, outcome) == old @count(rival, outcome) + if is_added { 1 } else { 0 }
    }
  }

  id = contest.match_id else return false
  if not contest.is_match_against_page() or not contest.is_over() or @has(contest) { return false }
  @finished[id] = if contest.exclusion is none {
    :counted(contest.rival, outcome_of(contest))
  } else {
    :uncounted
  }

  true
}

// Takes a match out of the counts.
pub fn Record.strike_out(edit self, contest: Contest) {
  claim every rival: Rival {
    every outcome: Outcome { @count(rival, outcome) <= old @count(rival, outcome) }
  }

  claim every other: Contest { @has(other) == old @has(other) }

  id = contest.match_id else return
  if @finished.has(id) { @finished[id] = :uncounted }
}

pub fn Record.clear(edit self) {
  claim every rival: Rival {
    every outcome: Outcome { @count(rival, outcome) == 0 }
  }

  claim every contest: Contest { @has(contest) == old @has(contest) }

  for _, edit entry in @finished { entry = :uncounted }
}

spec fn Record.after(self, contest: Contest) -> Record {
  var record = self
  _ = record.enter(contest)
  record
}

// A match that's in the record can't count again, however another tab has played it. The claims
// above say that it stays there through other matches and through clearing.
pub proof fn never_counts_twice(record: Record, first: Contest, again: Contest) {
  require record.has(first) and again.match_id == first.match_id
  claim identical(record.after(again), record)
}
