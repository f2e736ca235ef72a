// The words under the harp, which give the order for ties and name each tie in the web.
import ./hand
import ./tone { tone }
import ./wording

pub view TieNotes() {
  // Room is kept for the most ties so far. If the page got shorter as a preview went, the browser
  // might scroll it, and the stage would shift.
  var room: Size = 0

  task keep_room {
    restart on hand.ties.size

    @room = max(@room, hand.ties.size)
  }

  <p class="ties">
    "Between equal arcs, the lower socket numbers win."
    for tie in hand.ties key tie.loser.rank() {
      " "
      <span class="tie">
        <b class={tone(tie.winner.owner())}>{wording.arc_name(tie.winner)}</b>
        " beats "
        <b class={tone(tie.loser.owner())}>{wording.arc_name(tie.loser)}</b>
        "."
      </span>
    }
    for _ in hand.ties.size..@room {
      " "
      <span class="room"></span>
    }
  </p>
}
