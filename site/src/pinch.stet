// Tells when two fingers are down together, anywhere on the page.
//
// This goes by touch events, since pointer events end once the browser starts to zoom or scroll.
import browser

// A browser's own list can still have a finger that has lifted, so only those seen to land count.
var fingers: List<Touch> = []

// A pinch lasts until every finger has lifted.
pub var is_under_way = false

task watch_fingers_land {
  window.on_touchstart(event => land(event), capture: true, passive: true)
}

// The window isn't told that a finger has lifted from an element that's since been removed.
task watch_fingers_lift {
  restart on @fingers

  for finger in @fingers {
    element = finger.target.as<Element>() else continue
    element.on_touchend(event => lift(event))
    element.on_touchcancel(event => lift(event))
  }
}

fn land(event: TouchEvent) {
  // In case a lift was missed.
  lift(event)
  @fingers.append(event.changed_touches)
  if @fingers.size > 1 { @is_under_way = true }
}

fn lift(event: TouchEvent) {
  @fingers.retain(finger => has(event.touches, finger) and not has(event.changed_touches, finger))
  if @fingers.is_empty() { @is_under_way = false }
}

fn has(touches: [Touch], finger: Touch) -> Bool {
  touches.any(touch => touch.identifier == finger.identifier)
}
