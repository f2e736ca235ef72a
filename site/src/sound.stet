// What's heard, and when. Nothing that's drawn depends on this file, apart from the Sound button.
import storage
import ./current
import ./hand
import ./harp
import ./risk
import ./speaker { Speaker }
import ./warning
import ./web { Arc }

live muted = storage.slot("muted", false)
pub live is_muted = @muted.value

var is_awake = false
var is_in_view = Window.is_visible()
live is_audible = @is_awake and not speaker.is_held and @is_in_view and not @is_muted

pub fn wake() {
  if @is_muted { return }
  Speaker.wake()
  @is_awake = true
}

pub fn toggle() {
  @muted.set(not @is_muted)
  wake()
}

// Holds this chord, or silence if nothing may be heard.
fn sing(arcs: List<Arc>) {
  claim before Speaker.sing(sung) { sung.is_empty() or not @is_muted }

  Speaker.sing(if @is_audible { arcs } else { [] })
}

fn pluck(arcs: List<Arc>, force: F64) {
  claim before Speaker.pluck(_, _) { not @is_muted and not speaker.is_held }

  if @is_audible { Speaker.pluck(arcs, force) }
}

fn growl() {
  claim before Speaker.growl() { not @is_muted and not speaker.is_held }

  // It's never a false alarm.
  claim before Speaker.growl() {
    hand.preview is some(preview) and risk.is_risky(current.duel, preview.move)
  }

  if @is_audible and warning.is_risky { Speaker.growl() }
}

task watch_tab {
  loop {
    await Window.wait_for(["visibilitychange"])
    @is_in_view = Window.is_visible()
  }
}

task sing_the_web {
  run while @is_awake
  restart on current.board, @is_audible

  sing(current.board.arcs)
}

// The arcs that a move would make are heard faintly, once the pointer has settled on it.
task audition_the_preview {
  run while @is_audible
  restart on hand.preview

  if hand.preview is none { return }
  await sleep(hand.settling_time)
  pluck(hand.fresh, 0.4)
}

// A risky preview growls once, the first time that its plucks are heard.
task growl_at_a_risk {
  run while warning.is_risky

  while not @is_audible {
    await until @is_audible
    await sleep(hand.settling_time)
  }

  growl()
}

// The winner's arcs run up from the lowest, after the last chord has been struck.
task salute_the_winner {
  run while current.has_verdict

  await sleep(1200ms)
  arcs = current.board.arcs.filter(arc => arc.owner() == current.shown.leader())
  for arc in arcs.sorted_by(arc => -arc.rank()) {
    pluck([arc], 1.0)
    await sleep(140ms)
  }
}

task pluck_the_harp {
  run while @is_audible
  restart on harp.spotlit?.rank()

  if harp.spotlit is some(arc) { pluck([arc], 1.0) }
}
