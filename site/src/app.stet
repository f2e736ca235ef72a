import ./arena { Arena }
import ./scoreboard { Scoreboard }

view Page() {
  <div class="page">
    <header><h1>"Duel of Singing Coils"</h1></header>
    <main>
      <div class="scores"><Scoreboard/></div>
      <div class="stage"><Arena/></div>
    </main>
  </div>
}
