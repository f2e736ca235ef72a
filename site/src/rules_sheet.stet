// The dialog that explains the game.
import widgets/dialog
import widgets/shortcuts
import ./board { coils_each }
import ./commands { commands }
import ./duel { round_count }

pub view RulesSheet(on.close) {
  <dialog.Dialog aria-labelledby="rules-title" class="rules" on.close={on.close()}>
    <h2 id="rules-title" tabindex="-1" autofocus>"How to duel"</h2>
    <div class="parts">
      <Part title="One web">
        "The arcs always join every coil, yours and your rival’s, with the least total length. Any move can reroute them."
      </Part>
      <Part title="Plant or move">
        "On your turn, plant a coil in an empty socket, or move one of yours to one. You can have {coils_each} on the stage."
      </Part>
      <Part title="Survive to score">
        "Each time your rival has moved, every arc between two of your coils scores its length, to the nearest step. The higher score after {round_count} rounds wins."
      </Part>
      <Part title="Break their arcs">
        "Land closer to both ends of an arc than they are to each other, and it breaks. Long arcs pay best, and break most easily."
      </Part>
      <Part title="Ties">
        "Between equal arcs, the one with the lowest socket number wins. If they share that socket, their other ends decide. The loser is drawn dotted."
      </Part>
      <Part title="The chord">
        "Each arc sings, and the longer it is, the lower. The harp shows every note, so you miss nothing with the sound off. As you aim, it crosses off the strings that would break, and lists the new ones below."
      </Part>
      <Part title="The growl">
        "The coils growl when you aim at a risky move: one reply could break all your arcs, and leave you scoring 0. The prompt says “Risky!” too. It’s only a warning, and your rival may not find that reply."
      </Part>
      <Part title="A match">
        "Moving first is an edge, so a match is two duels from the same opening. Amber begins the first, and Blue the second. The higher total over both wins, and equal totals draw. Undo stays within a duel, and a finished match is final."
      </Part>
      <Part title="Your record">
        "This browser keeps the matches that you win, draw and lose against Flicker, Surge and Tempest. Hint or Undo makes one practice, which doesn’t count. If two tabs have the same match, only the first to finish can count."
      </Part>
    </div>
    <details>
      <summary>"Keys"</summary>
      <p>
        "Tab to the stage, aim with the arrow keys, and press Enter or Space to play the move that’s shown. When none is, they pick up or put back a coil, or show the move."
      </p>
      <shortcuts.Sheet commands={commands}/>
    </details>
    <footer><button class="primary" on.click={on.close()}>"Back to the stage"</button></footer>
  </dialog.Dialog>
}

view Part(title: Str, children: view()) {
  <div><h3>{title}</h3><p>children()</p></div>
}
