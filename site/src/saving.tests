// Looks for ways to lose what a player has made.
import json
import test_tabs { BrowserTab, wait }
import ./helpers { drop_at, scroll_of }
import ./playing { make_people, mud_shown, open_hamlet, people_shown }
import ./scroll { Scroll }

with test_tabs

fn fifty_people() -> Scroll {
  scroll_of(List.filled_by(50, i => drop_at(100 + 90 * i, 400, 200)))
}

// A tab that's frozen in the background isn't told what another one saves.
fn miss_a_save(tab: BrowserTab) {
  tab.store(:local, "scroll", json.encode(fifty_people().saved()), is_heard: false)
}

test "a flick in a tab that has missed a save doesn't erase the people in that save" {
  set_time_limit(120s)
  tab = open_hamlet()
  tab.hide()
  miss_a_save(tab)
  tab.show()
  make_people(tab)
  tab.reload()
  expect people_shown(tab) > 50
}
