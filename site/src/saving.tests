// The save itself: when it's made, what opens from it and how tabs share it. That a command's
// result outlasts a reload is tested with the command.
import test_tabs { BrowserTab, css, wait }
import ./helpers { drop_at, save_of, scroll_of }
import ./playing {
  begin_renaming, card, census, click_at, dip, enter_name, flick_and_wait, last_save, make_people,
  mud_shown, open_couples, open_hamlet, open_page, people_shown, pick_up, point, point_at_person,
  swing, wash_away,
}
import ./scroll { Scroll }

with test_tabs

test "a saved scroll opens with its people and its mud" {
  tab = open_hamlet()
  expect census(tab) == "6 people, 2 families" and mud_shown(tab) == [184, 730, 914]
}

test "new people are still there after a reload" {
  set_time_limit(120s)
  tab = open_page()
  make_people(tab)
  (people, mud) = (census(tab), mud_shown(tab))
  tab.reload()
  expect people_shown(tab) > 0 and census(tab) == people and mud_shown(tab) == mud
}

test "mud that's wet at a reload stands up afterward" {
  set_time_limit(120s)
  tab = open_hamlet()
  dip(tab)
  swing(tab)
  mud = mud_shown(tab)
  expect people_shown(tab) == 6 and mud[1] > 730
  tab.reload()
  expect people_shown(tab) > 6 and mud_shown(tab) == mud
}

test "a save that can't be read gives an empty scroll" {
  expect people_shown(open_page(saved: "mud")) == 0
}

test "two tabs share one scroll, even if one is in the middle of a swing" {
  set_time_limit(120s)
  (first, second) = (open_hamlet(), open_page())
  dip(first)
  swing(first)
  wash_away(second)
  wait(2s)
  for tab in [first, second] {
    expect people_shown(tab) == 0 and mud_shown(tab) == [0, 0, 0]
  }
}

fn fifty_people() -> Scroll {
  scroll_of(List.filled_by(50, i => drop_at(100 + 90 * i, 400, 200)))
}

// A tab that's frozen in the background isn't told what another one saves.
fn miss_a_save(tab: BrowserTab) {
  tab.store(:local, "scroll", save_of(fifty_people()), is_heard: false)
}

test "a flick in a tab that has missed a save doesn't erase the people in that save" {
  set_time_limit(120s)
  tab = open_hamlet()
  tab.hide()
  miss_a_save(tab)
  tab.show()
  make_people(tab)
  tab.reload()
  expect people_shown(tab) > 50
}

type Change = flick | undo | start_over

fn make(tab: BrowserTab, change: Change) {
  match change {
    :flick => make_people(tab)
    :undo => tab.click("Undo")
    :start_over => wash_away(tab)
  }

  wait(300ms)
}

test "whatever a tab does, it never saves over a scroll that it hasn't shown, and says so" {
  set_time_limit(180s)
  (change, was_full) = (Change.all[each(0..3)], each(false, true))
  tab = open_hamlet()

  // A tab whose own save has failed keeps its scroll, though it hears of a newer one.
  tab.set_storage_full(was_full)
  make_people(tab)
  tab.set_storage_full(false)
  (own, newer) = (people_shown(tab), save_of(fifty_people()))
  tab.store(:local, "scroll", newer, is_heard: was_full)
  expect people_shown(tab) == own

  make(tab, change)
  expect tab.stored(:local, "scroll") == newer
  if was_full {
    expect tab.screen().contains("couldn't be saved")
  } else {
    expect tab.screen().contains("Another tab had changed the scroll") and people_shown(tab) == 50
  }
}

// Fifty people, of whom the last has been made too small.
fn refused_save() -> Text {
  save_of(fifty_people()).replace(`4510,"y":400},"mud":200`, `4510,"y":400},"mud":20`)
}

test "a save that's refused for one person isn't destroyed by the next flick" {
  set_time_limit(120s)
  tab = open_page(saved: refused_save())
  make_people(tab)
  expect tab.stored(:local, "scroll.unread") == refused_save()
}

test "any save that won't open is reported and kept, and costs an open tab nobody" {
  set_time_limit(180s)
  bad = each(refused_save(), Text(refused_save().first_bytes(500)))
  was_open = each(false, true)
  tab = if was_open { open_hamlet() } else { open_page(saved: bad) }
  if was_open { tab.store(:local, "scroll", bad) }
  wait(300ms)
  elders = if was_open { 6 } else { 0 }
  expect tab.screen().contains("couldn't be opened") and people_shown(tab) == elders

  make_people(tab)
  made = people_shown(tab)
  tab.reload()
  expect people_shown(tab) == made > elders and not tab.screen().contains("couldn't be opened")
  expect tab.stored(:local, "scroll.unread") == bad
}

type Exit = reload | close | hide

test "whenever and however a player leaves, they come back to all the mud that they threw" {
  set_time_limit(180s)
  tab = open_hamlet()
  tab.press("f")

  // By then the first drops have been thrown, or most of them, or they've all stood up.
  wait(each(1500ms, 3s, 5s))
  mud = mud_shown(tab)
  expect mud[1] > 730
  match Exit.all[each(0..3)] {
    :reload => tab.reload()
    :close => tab.close()
    :hide => tab.hide()  // A phone may end a hidden tab with no warning.
  }

  later = open_page()
  expect mud_shown(later) == mud and people_shown(later) > 6
}

test "a flick carries on after a look at another tab, and is still one step to undo" {
  set_time_limit(120s)
  (first, second) = (open_hamlet(), open_page())
  first.press("f")
  wait(1500ms)
  first.hide()
  wait(300ms)
  second.hide()
  first.show()
  wait(4s)
  expect mud_shown(first) == [0, 3130, 3130] and people_shown(first) == people_shown(second)
  first.click("Undo")
  expect people_shown(first) == 6
}

test "a tab that was left with wet mud doesn't save it again over a newer scroll" {
  tab = open_hamlet()
  tab.press("f")
  wait(1500ms)
  tab.hide()
  miss_a_save(tab)
  tab.show()
  wait(2s)
  tab.reload()
  expect people_shown(tab) == 50
}

test "two tabs that flick at once end with the same scroll, which has everyone who was there" {
  set_time_limit(120s)
  tabs = [open_hamlet(), open_page()]
  for tab in tabs { tab.press("f") }

  wait(6s)
  saved = last_save(tabs[0])
  expect saved.people.size > 6 and saved.people[..6].sum(person => person.mud()) == 714
  for tab in tabs {
    expect people_shown(tab) == saved.people.size and mud_shown(tab) == [0, 3130, 3130]
  }
}

fn notices(tab: BrowserTab) -> List<Text> {
  tab.screen().lines().filter(line => line.contains("wasn't kept")).map(line => Text(line))
}

test "a window says so when another's flick replaces its own, and the others say nothing" {
  set_time_limit(180s)
  tabs = [open_page(), open_page(), open_page()]
  tabs[0].press("f")
  wait(1500ms)
  flick_and_wait(tabs[1])
  for tab in tabs {
    expect people_shown(tab) == people_shown(tabs[0]) > 0 and mud_shown(tab) == [0, 2400, 2400]
  }

  expect tabs.map(tab => tab.is_enabled("Undo")) == [true, false, false]
  expect tabs.map(tab => tab.screen().contains("your flick wasn't kept")) == [false, true, false]
  expect tabs.map(tab => notices(tab).size) == [0, 1, 0]
}

// When a tab learns that another has saved.
type News = in_view | while_hidden | on_leaving | on_returning

test "however a tab learns of a newer scroll, the player finds one notice just if mud was wet" {
  set_time_limit(400s)
  tab = open_page()
  tab.press("f")

  // By then she's still dipping, or has begun to throw, or most has landed, or it has stood up.
  (time, is_wet) = each((500ms, false), (1500ms, true), (2900ms, true), (5s, false))
  wait(time)
  expect (mud_shown(tab)[1] > 0 and people_shown(tab) == 0) == is_wet

  news = News.all[each(0..4)]
  if news is :while_hidden | :on_returning { tab.hide() }
  newer = save_of(fifty_people())
  tab.store(:local, "scroll", newer, is_heard: news is :in_view | :while_hidden)
  if news is :in_view | :on_leaving { tab.hide() }

  // The player has been busy in the other tab.
  wait(1m)
  tab.show()
  expect people_shown(tab) == 50 and notices(tab).size == Int(is_wet)
}

test "a tab says nothing if the newer scroll kept the wet mud that it saved on leaving" {
  set_time_limit(120s)
  (first, second) = (open_page(), open_page())
  first.press("f")
  wait(2s)
  first.hide()
  wait(300ms)
  elders = people_shown(second)
  flick_and_wait(second)
  first.show()
  expect people_shown(first) == people_shown(second) > elders > 0 and notices(first).is_empty()
}

test "Redo doesn't save over a scroll that its tab has missed, and says so once" {
  set_time_limit(120s)
  tab = open_page()
  tab.press("f")
  wait(each(1700ms, 5s))
  tab.click("Undo")
  miss_a_save(tab)
  tab.click("Redo")
  expect people_shown(tab) == 50 and notices(tab).size == 1 and tab.is_disabled("Redo")
}

test "a move doesn't save over a scroll that its tab has missed, and says so" {
  tab = open_couples()
  pick_up(tab, 950, 400)
  newer = save_of(helpers.scroll_at([(300, 400)]))
  tab.store(:local, "scroll", newer, is_heard: false)
  click_at(tab, 600, 600)
  expect tab.stored(:local, "scroll") == newer and census(tab) == "1 person, 0 families"
  expect tab.screen().contains("your last change wasn't kept") and card(tab).is_empty()
}

test "a renaming doesn't save over a scroll that its tab has missed, and says so" {
  tab = open_couples()
  begin_renaming(tab, 950, 400)
  newer = save_of(helpers.scroll_at([(300, 400)]))
  tab.store(:local, "scroll", newer, is_heard: false)
  enter_name(tab, "Pebble")
  expect tab.stored(:local, "scroll") == newer and census(tab) == "1 person, 0 families"
  expect tab.screen().contains("your last change wasn't kept") and card(tab).is_empty()
}

// So many people in rows, each of them alone.
fn save_with(people: Int) -> Text {
  places = List.filled_by(people, i => (100 + 100 * (i % 40), 400 + 200 * (i / 40)))
  save_of(helpers.scroll_at(places))
}

fn expect_to_play_on(tab: BrowserTab) {
  elders = people_shown(tab)
  flick_and_wait(tab)
  expect last_save(tab).people.size == people_shown(tab) > elders
  expect not tab.screen().contains("Something went wrong")
}

test "mud that stands up just after another window has saved gives way, and the game goes on" {
  set_time_limit(180s)
  five = helpers.scroll_at(helpers.couples + [(600, 600)])
  (newer, count) = each(
    (save_of(five), "5 people, 2 families"),
    (save_with(0), "0 people, 0 families"),
    (save_with(60), "60 people, 0 families"),
  )

  tab = open_couples()
  tab.press("f")
  wait(2s)
  tab.store(:local, "scroll", newer, is_heard: false)
  wait(3s)
  expect census(tab) == count and tab.stored(:local, "scroll") == newer
  expect tab.screen().contains("your last change wasn't kept")
  expect_to_play_on(tab)
}

// This is one of the README's limits, and not what a player would want.
test "a first flick that stands up just after an empty scroll is saved only shows on a reload" {
  set_time_limit(120s)
  tab = open_page()
  tab.press("f")
  wait(2s)
  tab.store(:local, "scroll", save_with(0), is_heard: false)
  wait(3s)
  expect people_shown(tab) == 0 and notices(tab).is_empty()
  tab.reload()
  expect people_shown(tab) == last_save(tab).people.size > 0
}

type Pastime = pointing | moving | renaming | browsing | dipping | swinging | flicking | redoing

// Begins something, lets `interrupt` happen in the middle of it, and goes on as if it hadn't.
fn pass_time(tab: BrowserTab, pastime: Pastime, interrupt: fn()) {
  match pastime {
    :pointing => point_at_person(tab, 950, 400)
    :moving | :redoing => pick_up(tab, 950, 400)
    :renaming => {
      begin_renaming(tab, 950, 400)
      enter_name(tab, "Chun")
    }
    :browsing => tab.click(css("#census"))
    :dipping | :swinging => dip(tab)
    :flicking => tab.press("f")
  }

  match pastime {
    :moving => point(tab, 650, 500)
    :swinging => swing(tab)
    :flicking => wait(2900ms)
    :redoing => {
      click_at(tab, 650, 500)
      tab.click("Undo")
    }
    else => {}
  }

  interrupt()
  match pastime {
    :pointing | :flicking => {}
    :moving => click_at(tab, 650, 500)
    :renaming => for key in ["x", "enter"] { tab.press(key) }
    :browsing => tab.click("Close")
    :dipping | :swinging => tab.pointer_up()
    :redoing => tab.press("ctrl+shift+z")
  }

  wait(2s)
}

// On an empty scroll, any number that a window has kept for someone is out of range.
test "whatever a window is doing when another saves, it comes to that scroll and plays on" {
  set_time_limit(600s)
  (pastime, is_heard) = (Pastime.all[each(0..8)], each(true, false))
  tab = open_couples()
  pass_time(tab, pastime, () => tab.store(:local, "scroll", save_with(0), is_heard: is_heard))

  // A window that had nothing to save finds out on its next flick.
  if not is_heard and pastime is :pointing | :browsing | :dipping { flick_and_wait(tab) }

  expect people_shown(tab) == 0 and tab.stored(:local, "scroll") == save_with(0)
  expect is_heard or notices(tab).size == 1
  expect_to_play_on(tab)
}
