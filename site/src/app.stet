// The page's frame, and the claims that cover every handler and task on it.
import widgets/dialog
import ./arena { Arena }
import ./commands
import ./commentary { Commentary }
import ./current
import ./gestures
import ./hand
import ./harp { Harp }
import ./mouse
import ./record_book
import ./reply  // Its task starts with the page.
import ./scoreboard { Rounds, Scoreboard }
import ./scorekeeper  // So does this one's.
import ./sound
import ./speaker { Speaker, WebAudio }
import ./tie_notes { TieNotes }
import ./toolbar { Toolbar }

with Speaker = WebAudio {}

// Every sound goes through these three functions, which are proved to be silent while it's muted.
claim never uses Speaker.sing except [sound.sing]
claim never uses Speaker.pluck except [sound.pluck]
claim never uses Speaker.growl except [sound.growl]

// A person's moves all go through this function, which is proved to play none during a pinch.
claim never uses current.play except [hand.play]

// They come from a click, a drag or a key, and each of those is proved to keep to the preview.
claim never uses hand.play except [gestures.click, hand.end_drag, hand.press_key_on]

// The page's own moves are the only others.
claim never uses current.play_for_page except [reply.think_and_move]

// The record is only cleared when a person has said yes.
claim before record_book.clear() { dialog.confirm returned true }

view Page() {
  <div
    class="page"
    on.pointerover={mouse.move_on_page(event)}
    on.pointermove={mouse.move_on_page(event)}
    on.pointerleave={mouse.leave_page(event)}
    on.pointerup={sound.wake()}
    on.keydown={
      sound.wake()
      commands.press(event)
    }
  >
    <header><h1>"Duel of Singing Coils"</h1><Toolbar/></header>
    <main>
      <div class="scores"><Scoreboard/></div>
      <div class="strip"><Rounds/></div>
      <div class="stage"><Arena/></div>
      <div class="talk"><Commentary/></div>
      <div class="chord"><Harp/><TieNotes/></div>
    </main>
  </div>
}
