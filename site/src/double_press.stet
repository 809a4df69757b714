// Move goes with the card, so the second half of a double click or a double tap on it lands on the
// paper, or on Cancel. This tells that from a press that's meant.

// A tap that comes this soon after the click on Move, and within this many pixels, is its second
// half.
const double_tap_time = 500ms
const double_tap_reach = 32.0

// The last click on Move, and whether the latest press began as a second tap on it.
data FirstHalf { click: PointerEvent, is_tapped_again: Bool = false }

var first_half: FirstHalf? = none

pub fn begin(click: PointerEvent) { @first_half = FirstHalf { click } }

// Call this for every press on the page.
pub fn remember(press: PointerEvent) {
  if edit @first_half is some(first) {
    first.is_tapped_again = (press.touch or press.pen)
      and press.time_stamp - first.click.time_stamp <= F64(double_tap_time.ms())
      and is_near(first.click, press)
  }
}

// A tap is only known as it ends, since one that has slid away is a drag.
pub fn is_second_tap(release: PointerEvent) -> Bool {
  @first_half is some(first) and first.is_tapped_again and is_near(first.click, release)
}

// A mouse counts its own clicks, but only gives the count in `mousedown`, which follows the press.
pub fn is_second_click(mouse_down: PointerEvent) -> Bool { mouse_down.click_count > 1 }

fn is_near(one: PointerEvent, other: PointerEvent) -> Bool {
  (one.client_x - other.client_x).hypot(one.client_y - other.client_y) <= double_tap_reach
}
