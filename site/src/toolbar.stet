// The buttons along the top of the page, and the dialogs that they open.
import icons { Icon }
import widgets/dialog
import ./commands { Action }
import ./current
import ./new_duel { NewDuel }
import ./rules_sheet { RulesSheet }
import ./sound

pub view Toolbar() {
  <div class="toolbar">
    <Tool command={:hint} label="Hint" disabled={not current.is_persons_turn}>
      <Icon name={icons.lightbulb}/>
    </Tool>
    <Tool command={:undo} label="Undo" disabled={not current.can_undo}>
      <Icon name={icons.undo_2}/>
    </Tool>

    // A press anywhere else wakes the sound, which here would be heard just before it was muted.
    <Tool
      command={:sound}
      label="Sound"
      aria-pressed={not sound.is_muted}
      on.pointerup={event.stop_propagation()}
    >
      <Icon name={if sound.is_muted { icons.volume_x } else { icons.volume_2 }}/>
    </Tool>
    <Tool command={:rules} label="Rules"><Icon name={icons.book_open}/></Tool>
    <Tool command={:new_duel} label="New duel"><Icon name={icons.swords}/></Tool>
  </div>
  match commands.open_sheet {
    some(:new_duel) => <NewDuel on.close={commands.close_sheet()}/>
    some(:rules) => <RulesSheet on.close={commands.close_sheet()}/>
    none => {}
  }
  <dialog.ConfirmDialog/>
}

view Tool(command: Action, label: Str, children: view(), ...button) {
  <button class="ghost" on.click={commands.run(command)} ...>children()<span>{label}</span></button>
}
