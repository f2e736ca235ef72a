import ./arena { Arena }
import ./commentary { Commentary, TieNotes }
import ./hand
import ./harp { Harp }
import ./scoreboard { Scoreboard }
import ./sound
import ./speaker { Speaker, WebAudio }
import ./toolbar { Toolbar }

with Speaker = WebAudio {}

view Page() {
  <div
    class="page"
    on.pointerup={sound.wake()}
    on.keydown={sound.wake()}
    on.keydown.escape={hand.put_back()}
  >
    <header><h1>"Duel of Singing Coils"</h1><Toolbar/></header>
    <main>
      <div class="scores"><Scoreboard/></div>
      <div class="stage"><Arena/></div>
      <div class="talk"><Commentary/></div>
      <div class="chord"><Harp/><TieNotes/></div>
    </main>
  </div>
}
