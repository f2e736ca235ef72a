// Whether the previewed move is risky. The growl and the prompt both go by this, so muting hides
// nothing.
import ./current
import ./hand
import ./risk { Risk }

var found: Risk? = none

// What was found about another move, or at another turn, doesn't count.
pub live is_risky =
  @found is some(risk) and risk.move == hand.preview?.move and risk.duel == current.duel

// There can be some 550 replies to try, so they're left until the aim has settled. They then take
// a few milliseconds, which is less than a worker can take to start.
task weigh_the_preview {
  restart on hand.preview

  @found = none
  preview = hand.preview else return
  await sleep(hand.settling_time)
  @found = Risk.of(current.duel, preview.move)
}
