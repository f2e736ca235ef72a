text { text-anchor: middle; dominant-baseline: central; font-variant-numeric: tabular-nums }
path { fill: none; stroke-linecap: round; stroke-linejoin: round }

.tinted { stop-color: var(--tone) }
.shaded { stop-color: color-mix(in oklab, var(--tone) 50%, #1a1030) }
.amber { --glow: url(#glow-amber); --metal: url(#metal-amber) }
.blue { --glow: url(#glow-blue); --metal: url(#metal-blue) }
.shared { --glow: url(#glow-shared) }
.halo { fill: var(--glow) }

.rim { stroke: #2c2f52; stroke-width: 112 }
.floor { fill: url(#floor-light); stroke: url(#floor-light); stroke-width: 108 }
.socket circle { fill: #090a16; stroke: #262946; stroke-width: 1.5 }
.socket text { fill: #70759f; font-size: 14px }

.coil { transition: translate 0.3s cubic-bezier(0.3, 0, 0.2, 1) }
.coil .body { animation: land 0.35s cubic-bezier(0.2, 1.4, 0.5, 1); transition: translate 0.15s }
.coil text { fill: #140f1c; font-size: 19px; font-weight: 700 }
/* tags.stet leaves room for a coil to rise this far. */
.coil.lifted .body { translate: 0 -10px }
.coil.lifted .crown { stroke: white; stroke-width: 3 }
.foot { fill: #1c1e36; stroke: color-mix(in oklab, var(--tone) 45%, #1c1e36); stroke-width: 1.5 }
.column { fill: color-mix(in oklab, var(--tone) 22%, #141020) }
.windings { stroke: var(--tone); stroke-width: 1.8; opacity: 0.85 }
.crown { fill: var(--metal) }

.bolt { animation: strike 0.5s ease-out }
.sheath { stroke: var(--tone); stroke-width: 8; opacity: 0.42 }
.core { stroke: color-mix(in oklab, var(--tone) 35%, white); stroke-width: 2.6 }
.fork { stroke: var(--tone); stroke-width: 1.3; opacity: 0.75 }
.bolt.shared .fork { display: none }
.bolt.shared .halo { opacity: 0.4 }
.bolt.shared .sheath { stroke-width: 6; opacity: 0.26 }
.bolt.shared .core { stroke: #cfc8f0; stroke-width: 1.6 }
.frame { opacity: 0; animation: crackle 320ms step-end infinite }
.frame:first-of-type { opacity: 1 }

.tag rect { fill: var(--night); stroke: var(--tone); stroke-width: 2 }
.tag text { fill: var(--tone); font-size: 19px; font-weight: 700 }

.bolt, .tag { transition: opacity 0.12s }
.bolt.doomed { opacity: 0.3 }
.bolt.spotlit .sheath { stroke-width: 20; opacity: 0.5 }
.bolt.spotlit .core { stroke: white; stroke-width: 4.5 }
.tag.doomed { opacity: 0 }
.coil.ghost { opacity: 0.75; transition: none }
.coil.ghost .body { animation: none }

.trace { stroke: var(--tone); stroke-width: 3.5 }
.trace.planned { stroke-dasharray: 9 9 }
.trace.planned.shared { stroke-width: 2 }
.trace.tied { stroke-width: 3; stroke-dasharray: 0 9; opacity: 0.8 }
.tie-label { fill: var(--ink); stroke: var(--night); stroke-width: 9; stroke-linejoin: round; paint-order: stroke; font-size: 17px; font-style: italic }
.trace.broken { opacity: 0; stroke-width: 5; animation: shatter 1.3s ease-out }

.ripple circle { fill: none; stroke: var(--tone) }
.wave { opacity: 0; stroke-width: 4; animation: spread 0.9s ease-out }
.mark { opacity: 0.55; stroke-width: 1.5 }

.payout {
  opacity: 0;
  fill: var(--tone);
  stroke: var(--night);
  stroke-width: 7;
  paint-order: stroke;
  font-size: 46px;
  font-weight: 700;
  animation: rise 1.5s 0.3s ease-out;
}

@keyframes crackle {
  0% { opacity: 1 }
  25% { opacity: 0.25 }
  50%, 100% { opacity: 0 }
}

@keyframes shatter {
  from { opacity: 1; stroke-dasharray: 26 0 }
  to { stroke-dasharray: 0 26 }
}

@keyframes rise {
  0% { scale: 0.4; translate: 0 -30px }
  15%, 65% { opacity: 1; scale: 1 }
  100% { translate: 0 -100px }
}

@keyframes spread { from { opacity: 0.8; scale: 0.1 } }
@keyframes strike { from { opacity: 0 } }
@keyframes land { from { translate: 0 -36px; opacity: 0 } }
