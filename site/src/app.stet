import ./arena { Arena }
import ./openings

view Page() {
  <div class="page">
    <header><h1>"Duel of Singing Coils"</h1></header>
    <main><Arena board={openings.board(0)}/></main>
  </div>
}
