// Who can play Blue, and what the two sides are then called.
import ./opponent { Skill }
import ./web { Player }

pub table Rival | title: Str | skill: Skill?     | style: Str {
  flicker       | "Flicker"  | some(:glancing)   | "Easy. Tries a dozen moves."
  surge         | "Surge"    | some(:thorough)   | "Harder. Tries every move."
  tempest       | "Tempest"  | some(:farsighted) | "Hardest. Thinks about your reply too."
  friend        | "A friend" | none              | "Take turns at this screen."
}

pub table name(rival: Rival, player: Player) -> Str {
  :friend | :amber => "Amber"
  :friend | :blue  => "Blue"
  _       | :amber => "You"
  _       | :blue  => rival.title
}

pub fn is_you(rival: Rival, player: Player) -> Bool { rival != :friend and player == :amber }

// As in "your arcs" or "Surge’s arcs".
pub fn possessive(rival: Rival, player: Player) -> Text {
  if is_you(rival, player) { "your" } else { "{name(rival, player)}’s" }
}

pub table stronger_than(rival: Rival) -> Rival? {
  :flicker => some(:surge)
  :surge   => some(:tempest)
  else     => none
}
