import test_tabs { BrowserTab, css, wait }
import ./helpers { drop_at, save_of, spatter_with }
import ./playing {
  blue, card, click_at, click_person, color, enter_name, flick_and_wait, hemp, hex, is_on_lap,
  last_save, mud_shown, open_couples, open_hamlet, open_page, open_with_people, point,
  point_at_person, red, tap_at, touch, wash_away,
}
import ./scroll { Scroll }
import ./village { Village }

with test_tabs

fn card_words(tab: BrowserTab) -> Text {
  tab.texts(css("aside h2, aside p, aside dt, aside dd")).join(" | ")
}

test "pointing at someone tells how their splash made them" {
  tab = open_hamlet()
  point(tab, 308, 475)
  expect card_words(tab)
    == "Feng An | One of 3 in the Feng family | 200 grains | A stout elder | "
      + "Stretched 1.8× | bowing | 1 stray speck | with a fan"
  expect tab.color_at(css("aside canvas"), 51, 81).r == 0x5b
  point(tab, 800, 585)
  expect card_words(tab)
    == "Dan | No family yet | 60 grains | A slender villager | "
      + "Round | sitting | 0 stray specks | empty-handed"
  point(tab, 600, 400)
  expect card_words(tab) == ""
}

test "a red thread runs to their relatives" {
  tab = open_hamlet()
  expect color(tab, "#life", 400, 507).a == 0
  point(tab, 370, 485)
  wait(200ms)
  thread = color(tab, "#life", 400, 507)
  expect thread.a > 0 and thread.r > 2 * thread.g
}

test "a tap keeps the card open, and doesn't call Nuwa down to the river" {
  tab = open_hamlet()
  touch(tab, 800, 585)
  wait(1s)
  tab.finger_up()
  expect tab.is_visible("Dan") and mud_shown(tab) == [184, 730, 914]
  tab.click("Close the card")
  expect card_words(tab) == ""
}

test "a drag that starts on someone still leads Nuwa" {
  tab = open_hamlet()
  point(tab, 800, 585)
  tab.pointer_down()
  point(tab, 800, 660)
  wait(1s)
  expect card_words(tab) == "" and mud_shown(tab)[0] == 2400
}

test "the card goes when its person is washed away" {
  tab = open_hamlet()
  click_at(tab, 800, 585)
  wash_away(tab)
  wait(200ms)
  expect card_words(tab) == ""
}

test "a child under a giant's arms can be pointed at or tapped, and so can the giant" {
  var scroll = helpers.scroll_of([drop_at(300, 400, 24)])
  spatter_with(edit scroll, [drop_at(271, 432, 200), drop_at(291, 432, 200)])
  scroll.stand_up()
  tab = open_page(saved: save_of(scroll))
  is_finger = each(false, true)
  for (x, y, name) in [(300.0, 388.0, "Feng An"), (281.0, 390.0, "Feng Bao")] {
    if is_finger { tap_at(tab, x, y) } else { point(tab, x, y) }
    expect card(tab) == [name]
  }
}

fn buttons(tab: BrowserTab) -> List<Str> {
  names: List<Str> = ["Rename", "Move", "Close the card"]
  names.filter(name => tab.is_visible(name))
}

test "a card has buttons once its person is chosen, and then stays until Escape" {
  tab = open_couples()
  point_at_person(tab, 300, 400)
  expect card(tab) == ["Feng An"] and tab.count(css("aside button")) == 0
  click_person(tab, 300, 400)
  expect buttons(tab) == ["Rename", "Move", "Close the card"]
  point_at_person(tab, 950, 400)
  expect card(tab) == ["Feng An"]
  tab.press("escape")
  expect card(tab).is_empty()
  point(tab, 950, 380)
  expect card(tab) == ["Jiang Dan"] and tab.count(css("aside button")) == 0
}

// The portrait is 260 by 144, and has its feet at (182, 138). It's 1.75 times life size.
fn portrait_wears(tab: BrowserTab, dye: Str) -> Bool {
  canvas = css("aside canvas")
  scale = tab.bounding_box(canvas).width / 260.0
  is_on_lap(dye, (dx, dy) => {
    hex(tab.color_at(canvas, (182.0 + 1.75 * F64(dx)) * scale, (138.0 + 1.75 * F64(dy)) * scale))
  })
}

fn expect_portrait(tab: BrowserTab, name: Str, dye: Str) {
  expect card(tab) == [name]
  for it in [red, blue, hemp] { expect portrait_wears(tab, it) == (it == dye) }
}

test "the portrait wears the family's color, whatever they're called" {
  set_time_limit(120s)
  tab = open_couples()
  click_person(tab, 350, 400)
  expect_portrait(tab, "Feng Bao", red)
  tab.click("Move")
  click_at(tab, 1000, 400)
  expect_portrait(tab, "Jiang Bao", blue)
  tab.click("Rename")
  enter_name(tab, "Tom")
  expect_portrait(tab, "Jiang Tom", blue)
  tab.click("Move")
  click_at(tab, 600, 600)
  expect_portrait(tab, "Tom", hemp)
}

test "the portrait changes color while it shows, when a flick gives them a family" {
  set_time_limit(120s)
  tab = open_with_people([(650, 500)])
  click_person(tab, 650, 500)
  expect_portrait(tab, "An", hemp)
  while card(tab) == ["An"] { flick_and_wait(tab) }

  saved = Scroll.restore(last_save(tab)) else panic("the save should open")
  theirs = Village.of_scroll(saved).villagers[0].clan else panic("An should have a family")
  expect portrait_wears(tab, theirs.dye()) and not portrait_wears(tab, hemp)
}
