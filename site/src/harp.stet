// The chord, drawn as a harp with a string for each arc, so that it can be read with the sound off.
import widgets/tooltips
import ./board
import ./current
import ./hand
import ./pitch
import ./rivals
import ./tone { tone }
import ./web { Arc }
import ./wording

live arcs = current.board.arcs.sorted_by(arc => arc.rank())

// The rank of the string that's being pointed at, and its arc, which the stage picks out.
var pointed: Int? = none
pub live spotlit: Arc? = @arcs.first_where(arc => arc.rank() == @pointed)

// A string that's removed is never told that the pointer or the focus has left it.
task forget_a_lost_string {
  run while @pointed is not none and @spotlit is none

  @pointed = none
}

// Strings are drawn to one scale, which only shrinks when an arc wouldn't fit.
live longest = max(@arcs.last().map(arc => steps(arc)) else 0.0, 3.0)

fn steps(arc: Arc) -> F64 { F64(arc.squared_length()).sqrt() }

fn description(arc: Arc) -> Text {
  worth = match arc.owner() {
    some(owner) => "worth {board.points(arc)} to {rivals.possessive(current.rival, owner)} side"
    none => "shared"
  }

  "Arc {wording.arc_name(arc)}: {pitch.name(pitch.note_of(arc))}, length {steps(arc).to_fixed(2)}, {worth}{fate(arc)}"
}

fn fate(arc: Arc) -> Str {
  if hand.preview is none { return "" }
  if hand.fresh.has(arc) { return ", would be new" }
  if hand.doomed.has(arc) { ", would break" } else { ", would stay" }
}

pub view Harp() {
  <section aria-labelledby="chord-title">
    <header>
      <h2 id="chord-title">"The chord"</h2>
      <p>
        "{@arcs.size} arcs join {current.board.coils.size} coils · length {@arcs.sum(arc => steps(arc)).to_fixed(1)}"
      </p>
    </header>
    <ol>
      for arc in @arcs key arc.rank() { <li><HarpString arc={arc}/></li> }
    </ol>
    <div class="new-arcs">
      if not hand.fresh.is_empty() {
        <p aria-hidden="true">"New"</p>
        <ol aria-label="The arcs that this move would make">
          for arc in hand.fresh.sorted_by(arc => arc.rank()) key arc.rank() { <NewArc arc={arc}/> }
        </ol>
      }
    </div>
    <tooltips.Tooltips/>
  </section>
}

view HarpString(arc: Arc) {
  <button
    class="plain string {tone(arc.owner())}"
    class.breaking={hand.doomed.has(arc)}
    aria-label={description(arc)}
    data-tip={description(arc)}
    data-tip-side="top"
    on.pointerenter={@pointed = arc.rank()}
    on.pointerleave={@pointed = none}
    on.focus={@pointed = arc.rank()}
    on.blur={@pointed = none}
  >
    <span class="ends"><span>"{arc.low()}"</span><span>"{arc.high()}"</span></span>
    <span class="span">
      <span
        class="wire"
        style.height="{100.0 * steps(arc) / @longest}%"
        style.animation-duration="{60.0 + 45.0 * steps(arc)}ms"
      >
        <b class="note">{pitch.name(pitch.note_of(arc))}</b>
      </span>
    </span>
  </button>
}

// It's no button, since a preview ends when the pointer or the focus leaves the stage.
view NewArc(arc: Arc) {
  <li class="new-arc {tone(arc.owner())}">
    <span class="sr-only">{description(arc)}</span>
    <span class="ends" aria-hidden="true">
      <span>"{arc.low()}"</span><span>"{arc.high()}"</span>
    </span>
    <b aria-hidden="true">{pitch.name(pitch.note_of(arc))}</b>
  </li>
}
