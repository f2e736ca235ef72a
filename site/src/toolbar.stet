// The buttons along the top of the page.
import icons { Icon }
import ./sound

pub view Toolbar() {
  <div class="toolbar">
    <button class="ghost" aria-pressed={not sound.is_muted} on.click={sound.toggle()}>
      <Icon name={if sound.is_muted { icons.volume_x } else { icons.volume_2 }}/>
      <span>"Sound"</span>
    </button>
  </div>
}
