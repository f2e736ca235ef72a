// The drawings of the floor, the coils and the arcs.
import ./board
import ./picture
import ./stage
import ./tags { Tag }
import ./tone { tone }
import ./web { Arc, Coil, Player }

const corners: List<stage.Socket> = [1, 6, 51, 91, 86, 41]
const owners: List<Player?> = [some(:amber), some(:blue), none]

// The style sheet shows one of an arc's frames at a time, which makes it crackle.
const frame_count = 4

pub view Floor() {
  <defs>
    <radialGradient id="floor-light">
      <stop offset="0" stop-color="#191a36"/>
      <stop offset="1" stop-color="#0d0e1d"/>
    </radialGradient>
    for owner in owners key tone(owner) {
      <radialGradient id="glow-{tone(owner)}" class={tone(owner)}>
        <stop class="tinted" offset="0" stop-opacity="0.42"/>
        <stop class="tinted" offset="0.45" stop-opacity="0.13"/>
        <stop class="tinted" offset="1" stop-opacity="0"/>
      </radialGradient>
      <radialGradient id="metal-{tone(owner)}" class={tone(owner)} cx="0.38" cy="0.25" r="0.9">
        <stop offset="0" stop-color="#fff"/>
        <stop class="tinted" offset="0.45"/>
        <stop class="shaded" offset="1"/>
      </radialGradient>
    }
  </defs>

  rim = "M {corners.map(corner => picture.center(corner).text()).join(" L ")} Z"

  <path class="rim" d={rim}/>
  <path class="floor" d={rim}/>
  for socket in stage.sockets {
    <g class="socket" transform="translate({picture.center(socket).text()})">
      <circle r="17"/>
      <text>"{socket}"</text>
    </g>
  }
}

// Amber's coils have a globe on top and Blue's have a ring, so that color isn't the only
// difference.
pub view CoilFigure(coil: Coil, ...g) {
  live center = picture.center(coil.socket)

  <g class="coil {tone(coil.owner)}" style.translate="{@center.x}px {@center.y}px" ...>
    <circle class="halo" r="74"/>
    <g class="body">
      <ellipse class="foot" cy="43" rx="19" ry="6"/>
      <rect class="column" x="-9" y="8" width="18" height="35" rx="3"/>
      <path
        class="windings"
        d="M -9 21 q 9 4 18 0 m -18 4.5 q 9 4 18 0 m -18 4.5 q 9 4 18 0 m -18 4.5 q 9 4 18 0 m -18 4.5 q 9 4 18 0"
      />
      match coil.owner {
        :amber => <circle class="crown" r="22"/>
        :blue => <rect class="crown" x="-28" y="-16" width="56" height="32" rx="16"/>
      }
      <text>"{coil.socket}"</text>
    </g>
  </g>
}

pub view Bolt(arc: Arc, ...g) {
  <g class="bolt {tone(arc.owner())}" data-arc="{arc.low()}-{arc.high()}" ...>
    <ellipse
      class="halo"
      rx={picture.length(arc) * 0.62}
      ry="52"
      transform="translate({picture.midpoint(arc).text()}) rotate({picture.degrees(arc)})"
    />
    for frame in 0..frame_count {
      lightning = picture.lightning(arc, frame)
      <g class="frame" style.animation-delay="{-80 * frame - arc.rank() % 79}ms">
        <path class="fork" d={lightning.forks}/>
        <path class="sheath" d={lightning.trunk}/>
        <path class="core" d={lightning.trunk}/>
      </g>
    }
  </g>
}

// What an arc would score.
pub view PointsTag(tag: Tag, ...g) {
  <g class="tag {tone(tag.arc.owner())}" transform="translate({tag.point.text()})" ...>
    <rect
      x={-tag.width() / 2.0}
      y={-tags.height / 2.0}
      width={tag.width()}
      height={tags.height}
      rx="7"
    />
    <text>"+{board.points(tag.arc)}"</text>
  </g>
}

// The line of an arc that isn't burning, because it has gone or has yet to form.
pub view Trace(arc: Arc, ...path) {
  <path
    class="trace {tone(arc.owner())}"
    data-arc="{arc.low()}-{arc.high()}"
    d={picture.straight_path(arc)}
    ...
  />
}

// A ring that spreads from a coil as it lands, and a smaller one that stays to mark it.
pub view Ripple(coil: Coil) {
  <g class="ripple {tone(coil.owner)}" transform="translate({picture.center(coil.socket).text()})">
    <circle class="wave" r="190"/>
    <circle class="mark" r="35"/>
  </g>
}

// An arc's points, which float up from it as they're scored.
pub view Payout(arc: Arc) {
  <g class={tone(arc.owner())} transform="translate({picture.midpoint(arc).text()})">
    <text class="payout">"+{board.points(arc)}"</text>
  </g>
}

// An arc that would be in the web, but for the order that settles ties.
pub view LostTie(arc: Arc) {
  <Trace arc={arc} class.tied={true}/>
  <text class="tie-label" transform="translate({picture.midpoint(arc).text()})">"tie"</text>
}
