// When the browser's graphics restart, it gives its canvases back blank. Whatever keeps a picture
// has to paint it again each time that `restarts` changes.
import browser

pub var restarts = 0

// Watches a canvas, or all that are ever inside an element, for as long as the caller's task lasts.
pub fn watch(element: HTMLElement) {
  element.on_contextrestored(_ => count_restart(), capture: true)
}

// The canvases come back one by one, and the landscape is too slow to paint for each.
action count_restart() {
  restart if running

  await sleep(100ms)
  @restarts += 1
}
