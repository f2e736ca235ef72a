// Who can play Blue, and what the two sides are then called.
import ./opponent { Skill }
import ./web { Player }

pub table Rival | title: Str | skill: Skill?     | style: Str {
  flicker       | "Flicker"  | some(:glancing)   | "Tries a dozen moves, and takes the best."
  surge         | "Surge"    | some(:thorough)   | "Tries every move."
  tempest       | "Tempest"  | some(:farsighted) | "Tries every move, and then your replies to the best."
  friend        | "A friend" | none              | "Two people take turns at this screen."
}

pub table name(rival: Rival, player: Player) -> Str {
  :friend | :amber => "Amber"
  :friend | :blue  => "Blue"
  _       | :amber => "You"
  _       | :blue  => rival.title
}

// As in "your arcs" or "Surge’s arcs".
pub fn possessive(rival: Rival, player: Player) -> Text {
  if rival != :friend and player == :amber { "your" } else { "{name(rival, player)}’s" }
}
