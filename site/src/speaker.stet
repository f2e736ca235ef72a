// The page's way out to the loudspeaker, which a test can replace.
import browser
import ./synth { Synth }
import ./web { Arc }

pub port Speaker {
  // A browser only allows sound after a click or a key press, so call this from each of those.
  wake()

  // Holds this chord until the next call. An empty one is silence, even of plucks and growls.
  sing(arcs: List<Arc>)
  pluck(arcs: List<Arc>, force: F64)
  growl()
}

var context: AudioContext? = none
var synth: Synth? = none

// While the browser holds the sound back, whatever is started waits, and is heard when that ends.
pub var is_held = false

pub data WebAudio {}

pub WebAudio is Speaker {
  fn wake(self) {
    if speaker.context is none and window.supports("AudioContext") {
      opened = AudioContext()
      speaker.context = opened
      speaker.synth = Synth(opened)
    }

    note_state()
    resume()
  }

  fn sing(self, arcs: List<Arc>) {
    if edit speaker.synth is some(synth) { synth.sing(arcs) }
  }

  fn pluck(self, arcs: List<Arc>, force: F64) {
    if speaker.synth is some(synth) { synth.pluck(arcs, force) }
  }

  fn growl(self) {
    if edit speaker.synth is some(synth) { synth.growl() }
  }
}

// A browser may suspend the sound, as for a phone call. If it won't resume, the duel goes on
// without.
action resume() {
  overlap if running

  if @context is some(context) and context.state != :running {
    await context.resume() catch _ {}
    note_state()
  }
}

task watch_the_state {
  restart on @context

  if @context is some(context) { context.on_statechange(_ => note_state()) }
}

fn note_state() {
  opened = @context else return
  @is_held = opened.state != :running

  // What was asked for just before the hold may not have begun, and mustn't begin after it.
  if @is_held and edit @synth is some(synth) { synth.drop_passing_sounds() }
}
