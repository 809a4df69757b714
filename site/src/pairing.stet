// Tells two fingers, which only roll the scroll, from one that's alone.
import browser

// Two fingers that land within this time of each other are a pair from the start.
const pairing_time = 150ms

// When a finger last landed anywhere on the page.
var last_landing = 0.0

// Whether a press makes a pair with an earlier one. `on_paper` counts the pointers that are down on
// the paper, where a second one makes a pair however late it comes. One that's soon enough may miss
// the paper, and land on a card's button, say.
pub fn makes_a_pair(press: PointerEvent, on_paper: Int) -> Bool {
  if on_paper > 1 { return true }
  if not press.touch { return false }
  is_first = browser.event_of(press.handle)?.as<browser.PointerEvent>()?.is_primary else true
  not is_first and press.time_stamp - @last_landing <= F64(pairing_time.ms())
}

// Call this last, for every press on the page.
pub fn remember(press: PointerEvent) {
  if press.touch { @last_landing = press.time_stamp }
}

// A finger that lands at the very end of the pairing time still makes a pair, so the wait has to
// end just after that.
pub fn wait_until_alone() { await sleep(pairing_time + 1ms) }
