// What the toolbar's buttons and the keyboard's shortcuts do.
import widgets/shortcuts { Command }
import ./current
import ./hand
import ./sound

pub type Action = hint | undo | sound | new_duel | rules | put_back
pub type Sheet = new_duel | rules

pub const commands: List<Command<Action>> = [
  Command { id: :put_back, label: "Put a coil back", keys: "escape" },
  Command { id: :hint, label: "Hint", keys: "h" },
  Command { id: :undo, label: "Undo", keys: "u" },
  Command { id: :sound, label: "Sound on or off", keys: "m" },
  Command { id: :new_duel, label: "New duel", keys: "n" },
  Command { id: :rules, label: "Rules", keys: "?" },
]

var listener = shortcuts.Listener()
pub var open_sheet: Sheet? = none

pub fn close_sheet() { @open_sheet = none }

// A key that's held acts once, or U would take back the whole duel.
pub fn press(event: KeyEvent) {
  if @listener.press(event, commands) is some(action) and not event.repeat { run(action) }
}

pub fn run(action: Action) {
  match action {
    :hint => hand.suggest()
    :undo => current.undo()
    :sound => sound.toggle()
    :new_duel => @open_sheet = :new_duel
    :rules => @open_sheet = :rules
    :put_back => hand.put_back()
  }
}
