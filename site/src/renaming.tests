// Renaming someone, as a player meets it.
import test_tabs { BoundingBox, BrowserTab, css, wait }
import ./helpers { save_of }
import ./playing {
  begin_renaming, card, census, click_at, click_person, dip, enter_name, line, met_at, mud_shown,
  names_listed, open_couples, open_page, open_with_people, people_shown, pick_up, point,
  save_a_newcomer, stage, tap_person,
}

with test_tabs

const field = "Given name"

fn is_open(tab: BrowserTab) -> Bool { tab.count(css("aside input")) == 1 }

fn reasons(tab: BrowserTab) -> List<Text> { tab.texts(css("aside [role=alert]")) }

fn expect_bao_called(tab: BrowserTab, name: Str) {
  expect met_at(tab, 350, 400) == "{name} in red"
    and names_listed(tab, "Feng family") == ["Feng An", name]
  expect census(tab) == "4 people, 2 families" and mud_shown(tab) == [100, 400, 500]
}

test "Bao becomes Little Fish, which can be undone and redone, and a second window follows" {
  set_time_limit(180s)
  (tab, second) = (open_couples(), open_page())
  begin_renaming(tab, 350, 400)
  expect tab.value(field) == "Bao"
  enter_name(tab, "Little Fish")
  expect card(tab) == ["Feng Little Fish"] and not is_open(tab) and tab.is_focused("Rename")
  for it in [tab, second] { expect_bao_called(it, "Feng Little Fish") }

  tab.click("Undo")
  expect tab.is_disabled("Undo")
  for it in [tab, second] { expect_bao_called(it, "Feng Bao") }

  tab.click("Redo")
  for it in [tab, second] { expect_bao_called(it, "Feng Little Fish") }

  tab.reload()
  expect_bao_called(tab, "Feng Little Fish")
}

test "a new name goes with them when they're moved" {
  set_time_limit(120s)
  tab = open_couples()
  begin_renaming(tab, 350, 400)
  enter_name(tab, "Little Fish")
  pick_up(tab, 350, 400)
  point(tab, 1000, 400)
  expect line(tab) == "Feng Little Fish would join the Jiang family."
  click_at(tab, 1000, 400)
  expect met_at(tab, 1000, 400) == "Jiang Little Fish in blue"
  pick_up(tab, 1000, 400)
  click_at(tab, 600, 600)
  expect met_at(tab, 600, 600) == "Little Fish in hemp"
  tab.reload()
  expect met_at(tab, 600, 600) == "Little Fish in hemp"
}

test "someone who's renamed while they're alone keeps that name when a newcomer joins them" {
  set_time_limit(120s)
  tab = open_with_people([(300, 400)])
  begin_renaming(tab, 300, 400)
  enter_name(tab, "小泥")
  expect card(tab) == ["小泥"]
  save_a_newcomer(tab, 350, 400)
  for _ in 0..2 {
    expect met_at(tab, 300, 400) == "Feng 小泥 in red"
      and met_at(tab, 350, 400) == "Feng Bao in red"
    tab.reload()
  }
}

test "a name that can't be used is refused with its reason, and others are tidied and shown as typed" {
  set_time_limit(120s)
  tab = open_couples()
  save = tab.stored(:local, "scroll")
  begin_renaming(tab, 950, 400)
  for (typed, reason) in [
    ("", "A name needs at least one character."),
    ("   ", "A name needs at least one character."),
    ("Abcdefghijklm", "A name can't have more than 12 characters."),
    (" Chun", "This family already has Jiang Chun."),
  ] {
    tab.type(field, typed)
    expect reasons(tab).is_empty()
    tab.click("Save")
    expect reasons(tab) == [reason] and tab.value(field) == typed and tab.is_focused(field)
    expect card(tab) == ["Jiang Dan"] and tab.is_disabled("Undo")
    expect tab.stored(:local, "scroll") == save
  }

  for (typed, name) in [
    ("Abcdefghijkl", "Abcdefghijkl"),
    ("  mei   ling ", "mei ling"),
    ("👍🏽👍🏽👍🏽👍🏽👍🏽👍🏽👍🏽", "👍🏽👍🏽👍🏽👍🏽👍🏽👍🏽👍🏽"),
    ("An", "An"),
    ("<b>Bo</b>", "<b>Bo</b>"),
  ] {
    enter_name(tab, typed)
    expect card(tab) == ["Jiang {name}"] and not is_open(tab)
    tab.click("Rename")
    expect tab.value(field) == name and reasons(tab).is_empty()
  }

  expect names_listed(tab, "Jiang family") == ["Jiang Chun", "Jiang <b>Bo</b>"]
}

test "the field opens with the name selected, and has the keys until Escape or Cancel" {
  tab = open_couples()
  begin_renaming(tab, 300, 400)
  for key in ["f", "i", "f", "i", "right", "right", "left", "?"] { tab.press(key) }

  wait(2s)
  expect tab.value(field) == "fif?i" and tab.count(css("dialog")) == 0
  expect mud_shown(tab) == [100, 400, 500] and tab.value("Roll the scroll") == "0"
  if each(true, false) { tab.press("escape") } else { tab.click("Cancel") }
  expect card(tab) == ["Feng An"] and not is_open(tab) and tab.is_focused("Rename")

  tab.click("Rename")
  expect tab.value(field) == "An"
  tab.click("Save")
  expect card(tab) == ["Feng An"] and not is_open(tab) and tab.is_disabled("Undo")
}

test "Undo's keys in the field leave the scroll alone, and only a new name ends Redo" {
  set_time_limit(120s)
  tab = open_couples()
  for name in ["Pebble", "Reed"] {
    begin_renaming(tab, 300, 400)
    enter_name(tab, name)
  }

  tab.click("Undo")
  begin_renaming(tab, 300, 400)
  for key in ["ctrl+z", "ctrl+shift+z"] { tab.press(key) }

  enter_name(tab, " Pebble ")
  expect card(tab) == ["Feng Pebble"] and tab.is_enabled("Redo")
  tab.click("Rename")
  enter_name(tab, "pebble")
  expect card(tab) == ["Feng pebble"] and tab.is_disabled("Redo")
}

test "a move in another window closes the field, and Rename is disabled until mud has stood up" {
  set_time_limit(180s)
  (tab, second) = (open_couples(), open_page())
  begin_renaming(tab, 300, 400)
  tab.type(field, "Pebble")
  pick_up(second, 950, 400)
  click_at(second, 900, 600)
  wait(200ms)
  expect not is_open(tab) and met_at(tab, 900, 600) == "Dan in hemp"
  expect met_at(tab, 300, 400) == "Feng An in red"

  tab.press("f")
  click_person(tab, 300, 400)
  for _ in 0..4 {
    expect tab.is_disabled("Rename") and people_shown(tab) == 4
    wait(800ms)
  }

  wait(2s)
  expect tab.is_enabled("Rename") and people_shown(tab) > 4 and not is_open(tab)
}

type Interruption = close | other_person | roll | move | undo | flick

test "whatever closes the card, or has Nuwa flick, closes the field and leaves the name" {
  set_time_limit(300s)
  tab = open_couples()
  begin_renaming(tab, 950, 400)
  enter_name(tab, "Reed")
  begin_renaming(tab, 300, 400)
  tab.type(field, "Pebble")
  match Interruption.all[each(0..6)] {
    :close => tab.click("Close the card")
    :other_person => click_person(tab, 900, 400)
    :roll => tab.type("Roll the scroll", "1")
    :move => {
      tab.click("Move")
      tab.click("Cancel")
    }
    :undo => tab.click("Undo")
    :flick => tab.click("Flick for me")
  }

  expect not is_open(tab)
  tab.type("Roll the scroll", "0")
  click_person(tab, 300, 400)
  expect card(tab) == ["Feng An"] and not is_open(tab)
}

test "mud that leaves a rope that's still swinging closes the field" {
  tab = open_couples()
  dip(tab)
  point(tab, 100, 200)
  tab.pointer_up()
  begin_renaming(tab, 350, 400)
  expect is_open(tab) and mud_shown(tab)[1] == 400
  wait(500ms)
  expect not is_open(tab) and mud_shown(tab)[1] > 400
}

fn is_inside(inner: BoundingBox, outer: BoundingBox) -> Bool {
  outer.x <= inner.x
    and inner.x + inner.width <= outer.x + outer.width
    and outer.y <= inner.y
    and inner.y + inner.height <= outer.y + outer.height
}

// The stage cuts off whatever is outside it.
fn expect_whole_and_apart(tab: BrowserTab, targets: [Text]) {
  boxes = targets.map(target => tab.bounding_box(target))
  for at, box in boxes {
    expect is_inside(box, tab.bounding_box(stage))
      and is_inside(box, tab.bounding_box(css("aside")))
    expect not boxes[..at].any(other => other.overlaps(box))
  }

  expect not tab.overflows_horizontally(css("aside h2"))
}

// Chooses Feng An, of the two couples.
fn tap_an(height: Int) -> BrowserTab {
  tab = open_couples(touch_screen: (360, height))
  tap_person(tab, 300, 400)
  tab
}

// The shortest is all that a keyboard leaves, or a phone that's on its side.
test "on a phone, the widest name can be typed and read, and every button can still be tapped" {
  set_time_limit(180s)
  tab = tap_an(each(700, 520, 380))
  tab.tap("Rename")
  tab.type(field, "WWWWWWWWWWWW")
  tab.tap("Save")
  expect card(tab) == ["Feng WWWWWWWWWWWW"]
  expect_whole_and_apart(tab, [css("aside h2"), "Rename", "Move", "Close the card"])

  wait(1s)
  tab.tap("Rename")
  enter_name(tab, "WWWWWWWWWWWWW")
  expect_whole_and_apart(tab, [css("aside h2"), field, "Save", "Cancel", css("#objection")])
  for button in ["Cancel", "Move", "Cancel", "Close the card"] {
    wait(1s)
    tab.tap(button)
  }

  expect card(tab).is_empty()
}

test "on a phone, the field outlasts a tap that misses it, and the keyboard's coming up" {
  tab = tap_an(700)
  tab.tap("Rename")
  tab.type(field, "Pebble")
  tab.tap(css("aside canvas"))
  tab.resize(360, 380)
  wait(300ms)
  expect tab.value(field) == "Pebble"
}

test "on a phone, the list has room for a long name" {
  tab = tap_an(700)
  tab.tap("Rename")
  enter_name(tab, "Maximilianus")
  tab.tap(css("#census"))
  tab.tap(css("[role=treeitem]", showing: "Feng family"))
  name = css(".tree-label", text: "Feng Maximilianus")
  expect tab.is_visible(name) and not tab.overflows_horizontally(name)
}

test "on a small phone, a tap on someone doesn't go on to press Rename as it appears there" {
  tab = tap_an(520)
  (button, paper) = (tab.bounding_box("Rename"), tab.bounding_box(stage))
  (x, y) = (button.x + button.width / 2.0 - paper.x, button.y + button.height / 2.0 - paper.y)
  tab.tap("Move")
  wait(1s)
  for _ in 0..2 {
    tab.finger_down(stage, x, y)
    tab.finger_up()
    wait(1s)
    expect tab.bounding_box("Rename").overlaps(button) and not is_open(tab)
    tab.tap("Close the card")
    wait(1s)
  }
}

test "the story mentions renaming" {
  tab = open_page()
  tab.click("The story")
  expect tab.has_text(css("dialog"), "press Rename, and type a given name of up to 12 characters")
}

test "someone on a full scroll can be renamed, and still has that name after a reload" {
  set_time_limit(180s)
  full = helpers.world_after(40)
  tab = open_page(saved: save_of(full.scroll))
  (feet, people) = (full.village.villagers[0].feet(), census(tab))
  begin_renaming(tab, feet.x, feet.y)
  enter_name(tab, "Little Fish")
  name = card(tab)
  tab.reload()
  wait(300ms)
  click_person(tab, feet.x, feet.y)
  expect name[0].ends_with(" Little Fish") and card(tab) == name and census(tab) == people
  expect mud_shown(tab) == [0, 96_000, 96_000]
}
