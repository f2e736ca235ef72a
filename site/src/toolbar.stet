// The buttons along the top of the page.
import icons { Icon }
import ./new_duel { NewDuel }
import ./sound

pub view Toolbar() {
  var is_choosing = false

  <div class="toolbar">
    <button class="ghost" aria-pressed={not sound.is_muted} on.click={sound.toggle()}>
      <Icon name={if sound.is_muted { icons.volume_x } else { icons.volume_2 }}/>
      <span>"Sound"</span>
    </button>
    <button class="ghost" on.click={@is_choosing = true}>
      <Icon name={icons.swords}/><span>"New duel"</span>
    </button>
  </div>
  if @is_choosing { <NewDuel on.close={@is_choosing = false}/> }
}
