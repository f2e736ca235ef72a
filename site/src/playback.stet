// Steps through the finished duels again, a chord at a time.

// How long each chord is held.
const beat = 900ms

// How many steps of the contest are being shown, or none if there's no playback.
pub var steps_shown: Size? = none
pub live is_under_way = @steps_shown is not none

pub action start(step_count: Size) {
  restart if running

  for count in 0..step_count {
    @steps_shown = count
    await sleep(beat)
  }

  @steps_shown = none
}

pub fn stop() {
  start.stop()
  @steps_shown = none
}
