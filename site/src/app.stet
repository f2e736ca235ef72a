import ./arena { Arena }
import ./commentary { Commentary, TieNotes }
import ./hand
import ./harp { Harp }
import ./scoreboard { Scoreboard }

view Page() {
  <div class="page" on.keydown.escape={hand.put_back()}>
    <header><h1>"Duel of Singing Coils"</h1></header>
    <main>
      <div class="scores"><Scoreboard/></div>
      <div class="stage"><Arena/></div>
      <div class="talk"><Commentary/></div>
      <div class="chord"><Harp/><TieNotes/></div>
    </main>
  </div>
}
